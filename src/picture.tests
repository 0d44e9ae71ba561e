// These tests read the SVG back, and check what a viewer would see.
import colors
import ./analysis { Recipe }
import ./drawings { Drawing, Sheet, draw, each_wide_drawing, wide_table }
import ./palette
import ./samples { Tenths }
import ./viewer { Area, Page, Shape, only, to_number }

fn check_names(drawing: Drawing) {
  down = drawing.row_names().sorted_by(label => label.anchor().y).map(label => label.text)
  across = drawing.column_names().sorted_by(label => label.anchor().x).map(label => label.text)
  expect down == across
  expect down.sorted() == drawing.found.names.sorted()
}

test "each column is named once, in the same order down and across" (sheet: Sheet) {
  drawing = sheet.draw()
  expect drawing.found.names == sheet.names()
  check_names(drawing)
}

// The two columns that meet at a cell, by the names that are written beside it and below it.
fn Drawing.meeting_at(self, cell: Shape) -> (Size, Size) {
  [a] = @named_beside(cell) else panic("a cell is in one row")
  [b] = @named_below(cell) else panic("a cell is in one column")
  (a, b)
}

fn check_shades(drawing: Drawing) {
  names = drawing.found.names
  cells = drawing.page.all("cells", "rect")
  var seen = Set<(Int, Int)>()
  for cell in cells {
    (a, b) = drawing.meeting_at(cell)
    _ = seen.add((a, b))
    score = drawing.found.matrix.pair(a, b).score
    expect cell.get("fill")
      == if score is :known(r) { "{palette.shade(r)}" } else { "url(#unknown)" }
    expect cell.tooltip.starts_with("{names[a]} × {names[b]}: ")
  }

  expect seen.size == cells.size == names.size * names.size
}

test "each cell has the shade of the two columns that are named beside it" (sheet: Sheet) {
  check_shades(sheet.draw())
}

fn lightness(shape: Shape, paint: Str = "fill") -> F64 {
  color = colors.parse(shape.get(paint)) else panic("it's painted with a color")
  color.to_oklab().0
}

fn check_numbers(drawing: Drawing) {
  numbers = drawing.page.all("cells", "text").map(number => (number.area(), number))
  var shown = 0
  for cell in drawing.page.all("cells", "rect") {
    (a, b) = drawing.meeting_at(cell)
    :known(r) = drawing.found.matrix.pair(a, b).score else continue
    area = cell.area()
    (_, number) = numbers.first_where(each => area.holds(each.0)) else panic("it has a number")
    expect (to_number(number.text) - r).abs() <= 0.005 + 1e-12
    expect cell.tooltip.contains(": {number.text} from ")
    expect (lightness(number) - lightness(cell)).abs() > 0.3
    shown += 1
  }

  expect numbers.size == shown
}

test "a cell with a score has it written legibly inside, and no other cell does" (sheet: Sheet) {
  check_numbers(sheet.draw())
}

test "scores are written for up to 30 columns" {
  check_numbers(draw(wide_table(30)))
  expect draw(wide_table(31)).page.all("cells", "text").is_empty()
}

test "an unknown cell is filled with stripes, as the key says" {
  page = draw("a,flat\n1,7\n2,7\n3,7\n").page
  hatched = page.all("cells", "rect").filter(cell => cell.tooltip.contains("unknown"))
  expect hatched.size == 3
  [_, swatch] = page.all("key", "rect") else panic("the key has a scale and a swatch")
  for shape in hatched + [swatch] {
    [tile, ground, stripe] = page.paint_of(shape) else panic("it has a ground and a stripe")
    expect tile.tag == "pattern" and tile.get("patternUnits") == "userSpaceOnUse"
    expect ground.number("width") == tile.number("width") <= swatch.number("width") / 2.0
    expect 1.0 <= stripe.number("width") <= ground.number("width") / 2.0
    expect stripe.number("height") == ground.number("height") == tile.number("height")
    expect tile.number("height") > 0.0
    expect (lightness(stripe) - lightness(ground)).abs() > 0.2
  }

  caption = only(page.all("key", "text").filter(label => label.text.starts_with("unknown")))
  expect 0.0 < caption.area().left - swatch.area().right < 10.0
}

test "the key gives each score the shade that a cell has for it" {
  page = draw("a\n1\n").page
  scale = page.all("key", "rect")[0]
  [gradient, ..] = page.paint_of(scale) else panic("it's painted")
  expect gradient.tag == "linearGradient"
  expect ["x1", "x2", "y1", "y2"].all(name => gradient.get(name) == "")  // It runs rightward.

  // The left end stands for -1, and the right end for 1.
  (left, right) = (scale.area().left, scale.area().right)
  expect page.all("key", "text")[..3].map(label => (label.text, label.anchor().x))
    == [("−1 opposite", left), ("0", (left + right) / 2.0), ("together 1", right)]

  stops = page.paint_of(scale)[1..]
  expect stops.map(stop => stop.get("offset")) == List.filled_by(11, step => "{step * 10}%")
  for stop in stops {
    r = to_number(stop.get("offset").trim_suffix("%")) / 50.0 - 1.0
    expect stop.get("stop-color") == "{palette.shade(r)}"
  }
}

fn Drawing.groups(self) -> List<List<Size>> { @found.runs.filter(run => run.size > 1) }

fn check_outlines(drawing: Drawing) {
  cells = drawing.page.all("cells", "rect").map(cell => cell.area())
  blocks = drawing.page.all("blocks", "rect")
  expect blocks.map(block => drawing.named_beside(block)) == drawing.groups()
  expect blocks.map(block => drawing.named_below(block)) == drawing.groups()
  for block in blocks {
    expect block.get("x") == block.get("y") and block.get("width") == block.get("height")
    expect block.get("fill") == "none" and block.get("stroke") == "#111"
    area = block.area()
    expect cells.all(cell => area.holds(cell) or not area.overlaps(cell))
  }

  halos = drawing.page.all("halos", "rect")
  expect halos.map(halo => halo.area()) == blocks.map(block => block.area())
}

test "the outlines are squares on the diagonal, around just the groups" (sheet: Sheet) {
  check_outlines(sheet.draw())
}

fn check_bands(drawing: Drawing) {
  // Only the bands have round corners.
  bands = drawing.page.painted().filter(shape => shape.get("rx") != "")
  texts = drawing.page.painted().filter(shape => shape.tag == "text")
  expect bands.size == 2 * drawing.groups().size
  for at, group in drawing.groups() {
    beside = only(bands.filter(band => drawing.named_beside(band) == group))
    below = only(bands.filter(band => drawing.named_below(band) == group))
    for band in [beside, below] {
      number = only(texts.filter(text => band.area().holds(text.area())))
      expect number.text == "{at + 1}" and lightness(number) - lightness(band) > 0.3
      expect band.get("fill") == "{palette.of_group(at + 1)}"
    }
  }

  for label in drawing.row_names() + drawing.column_names() {
    own = drawing.groups().find_where(group => group.has(drawing.column_of(label)))
    expect label.get("fill") == "{palette.of_group(own.map(at => at + 1))}"
  }
}

test "a group's names and its two numbered bands are side by side, in its color" (sheet: Sheet) {
  check_bands(sheet.draw())
}

// Nothing is cut off by the picture's edge or painted over, and no text is tiny or run into.
fn check_visible(page: Page) {
  root = page.shapes[0]
  expect root.get("viewBox") == "0 0 {root.get("width")} {root.get("height")}"
  whole = Area { left: 0.0, top: 0.0, right: root.number("width"), bottom: root.number("height") }
  shapes = page.painted()
  areas = shapes.map(shape => shape.area())
  expect areas[0] == whole  // The background.
  for at, shape in shapes {
    expect whole.holds(areas[at])
    expect shape.tag != "text" or shape.number("font-size") >= 10.0

    // The cells are many, and `check_shades` shows that each has a place of its own.
    if at == 0 or shape.part == "cells" { continue }
    for other, area in areas {
      if other == 0 or other == at or not area.overlaps(areas[at]) { continue }
      is_solid = shapes[other].tag == "rect" and shapes[other].get("fill") != "none"
      expect not (is_solid and other > at)
      expect shape.tag != "text" or (is_solid and shapes[other].get("rx") != "")
    }
  }
}

test "all of the picture can be seen" (sheet: Sheet) { check_visible(sheet.draw().page) }

test "the picture has room for long names, and for a long title" {
  words = each("W", "m", "Q", "n", "r", "8", "@", "漢", "Soil moisture (%) ").repeat(60)
  check_visible(draw("{words},b\n1,2\n2,4\n3,5\n").page)
  check_visible(Page(svg(draw("a\n1\n").found, title: words)))
}

test "a long label of a cut can be seen, at either end of the axis" {
  (csv, r, label) = each(
    ("a,b\n1,3\n2,2\n3,1\n", -0.999999, "cut at −0.999999"),
    ("a,b\n0,0\n100,101\n200,200\n", 0.99998, "cut at 0.99998"),
  )
  page = draw(csv, Recipe { likeness: :signed, min_rows: 3, cut: :at(r) }).page
  expect only(page.all("cut", "text")).text == label
  check_visible(page)
}

test "a name of wide Cyrillic letters isn't cut off" {
  check_visible(draw("{"Щ".repeat(30)},b\n1,2\n").page)
}

test "no character is wider than the room that's left for it" {
  for code in 32..0x3000 {
    c = Char.of(u32(code)) else panic("the surrogates come later")
    label = Shape { tag: "text", attributes: Map.of_pairs([("font-size", "100")]), text: "{c}" }
    expect label.area().right <= F64(frame.text_width(label.text, 100))
  }
}

test "the picture of a wide table is right too" {
  drawing = each_wide_drawing()
  expect drawing.groups().size == 5
  check_names(drawing)
  check_shades(drawing)
  check_outlines(drawing)
  check_bands(drawing)
  check_visible(drawing.page)
}

test "a cell's tooltip gives its score, or why it has none" {
  picture = draw("a,b,flat,few\n1,3,7,1\n2,1,7,2\n3,2,7,\n").svg
  expect picture.contains("<title>a × b: −0.50 from 3 shared rows</title>")
  expect picture.contains("<title>a × flat: unknown, with no variation in 3 shared rows</title>")
  expect picture.contains("<title>few × b: unknown, with only 2 shared rows</title>")
}

test "a name can't break the picture" {
  picture = draw("</title><script>&\u{1},b\n1,2\n").svg
  expect not picture.contains("<script") and not picture.contains("\u{1}")
  expect picture.contains("&lt;script&gt;&amp;")
}

fn check_bold_names(drawing: Drawing) {
  for label in drawing.row_names() + drawing.column_names() {
    is_kept = drawing.found.fate(drawing.column_of(label)) is some(:keep)
    expect label.get("font-weight") == if is_kept { "bold" } else { "" }
  }
}

// Whether a frame's line keeps off an area, by lying all around it or wholly apart from it.
fn is_clear_of(mark: Shape, area: Area) -> Bool {
  reach = mark.number("stroke-width") / 2.0
  mark.area().grown(-reach).holds(area) or not mark.area().grown(reach).overlaps(area)
}

fn check_marks(drawing: Drawing) {
  page = drawing.page
  (marks, edges) = (page.all("stand-ins", "rect"), page.all("stand-ins-edges", "rect"))
  dropped: List<(Size, Size)> = drawing.found.tree.columns().filter_map(column => {
    if drawing.found.fate(column) is some(:drop(stand_in)) { (column, stand_in) } else { none }
  })

  expect marks.map(mark => drawing.meeting_at(mark)) == dropped
  expect edges.map(edge => edge.area()) == marks.map(mark => mark.area())

  // The edges go over the cells and the outlines, and the marks over the edges.
  layers = page.painted()
    .map(shape => shape.part)
    .filter(part => part is "cells" | "blocks" | "stand-ins-edges" | "stand-ins")
  expect layers[layers.size - 2 * marks.size..] == (edges + marks).map(shape => shape.part)

  cells = page.all("cells", "rect").map(cell => cell.area())
  numbers = page.all("cells", "text").map(number => number.area())
  for at, mark in marks {
    expect cells.has(mark.area())

    // Whatever the cell's shade, one of the two lines stands out from it.
    expect lightness(mark, "stroke") > 0.85 and lightness(edges[at], "stroke") < 0.25
    expect 2.0 <= mark.number("stroke-width") <= edges[at].number("stroke-width") - 1.5
    for line in [mark, edges[at]] {
      expect line.get("fill") == "none" and line.get("pointer-events") == "none"
      expect line.number("stroke-width") < line.number("width") / 3.0
      expect numbers.all(number => is_clear_of(line, number))
    }
  }
}

fn check_thinned(drawing: Drawing) {
  check_bold_names(drawing)
  check_marks(drawing)
  check_names(drawing)
  check_shades(drawing)
  check_outlines(drawing)
  check_bands(drawing)
  check_visible(drawing.page)
}

test "kept names are bold, and a dropped column's row is marked at its stand-in" (
  sheet: Sheet,
  tenths: Tenths,
) {
  drawing = draw(sheet.csv(), Recipe { ..sheet.recipe(), thin: F64(tenths) / 10.0 })
  check_thinned(drawing)
  check_numbers(drawing)
}

test "a wide table's marks are right too" {
  drawing = draw(wide_table(each(30, 80)), Recipe { min_rows: 3, thin: 0.8 })
  expect drawing.page.all("stand-ins", "rect").size >= 20
  check_thinned(drawing)
}

test "without thinning, no name is bold, and there's no mark or key to one" (sheet: Sheet) {
  drawing = sheet.draw()
  expect drawing.found.fates is none
  check_bold_names(drawing)
  check_marks(drawing)
  expect drawing.page.all("thinning-key", "text").is_empty()
}

test "the key explains a bold name and a mark, as the picture has them" {
  page = draw("a,b\n1,2\n2,4\n3,6\n", Recipe { min_rows: 3, thin: 0.5 }).page
  [bold, caption] = page.all("thinning-key", "text") else panic("it has two captions")
  expect bold.text == "bold name: a kept column" and bold.get("font-weight") == "bold"
  expect caption.text == "where a dropped column's row meets its stand-in"
  for layer in ["", "-edges"] {
    (sample, mark) =
      (only(page.all("sample{layer}", "rect")), only(page.all("stand-ins{layer}", "rect")))
    expect ["fill", "stroke", "stroke-width"].all(name => sample.get(name) == mark.get(name))
    expect 0.0 < caption.area().left - sample.area().right < 10.0
    expect sample.area().top < caption.anchor().y < sample.area().bottom
  }
}

test "the picture has room for long names in bold" {
  words = each("W", "m", "n", "@", "Щ").repeat(60)
  check_visible(draw("{words},b\n1,2\n2,4\n3,5\n", Recipe { thin: 0.5 }).page)
}
