// These tests read the SVG back, and check what a viewer would see.
import ./analysis { Recipe }
import ./dataset
import ./drawings { Sheet, draw }
import ./palette
import ./viewer { Page, only }

fn source(csv: Str) -> Text {
  svg(analysis.analyze(dataset.parse(csv), Recipe { min_rows: 3 }))
}

test "each column is named once, in the same order down and across" (sheet: Sheet) {
  drawing = sheet.draw()
  down = drawing.row_names().sorted_by(label => label.anchor().y).map(label => label.text)
  across = drawing.column_names().sorted_by(label => label.anchor().x).map(label => label.text)
  expect down == across
  expect down.sorted() == sheet.names()
}

test "each cell has the shade of the two columns that are named beside it" (sheet: Sheet) {
  drawing = sheet.draw()
  cells = drawing.page.all("cells", "rect")
  var seen = Set<(Int, Int)>()
  for cell in cells {
    [a] = drawing.named_beside(cell) else panic("a cell is in one row")
    [b] = drawing.named_below(cell) else panic("a cell is in one column")
    _ = seen.add((a, b))
    score = drawing.found.matrix.pair(a, b).score
    expect cell.get("fill")
      == if score is :known(r) { "{palette.shade(r)}" } else { "url(#unknown)" }
  }

  expect seen.size == cells.size == sheet.width * sheet.width
}

test "the outlines are squares on the diagonal, around just the groups" (sheet: Sheet) {
  drawing = sheet.draw()
  blocks = drawing.page.all("blocks", "rect")
  for block in blocks {
    expect block.get("x") == block.get("y") and block.get("width") == block.get("height")
  }

  groups = drawing.found.runs.filter(run => run.size > 1)
  expect blocks.map(block => drawing.named_beside(block)) == groups
  expect blocks.map(block => drawing.named_below(block)) == groups
}

data Stroke { from: F64, to: F64, at: F64 }

// The level strokes of the drawn tree, and its upright ones.
fn strokes(page: Page) -> (List<Stroke>, List<Stroke>) {
  var arms = List<Stroke>(), bars = List<Stroke>()
  for path in page.all("tree", "path") {
    [first_foot, top, bottom, second_foot] = path.route() else panic("it's a bracket")
    arms.push(Stroke { from: top.x, to: first_foot.x, at: top.y })
    arms.push(Stroke { from: bottom.x, to: second_foot.x, at: bottom.y })
    bars.push(Stroke { from: top.y, to: bottom.y, at: top.x })
  }

  (arms, bars)
}

test "the drawn tree reaches each row, and no two strokes cross" (sheet: Sheet) {
  drawing = sheet.draw()
  (arms, bars) = strokes(drawing.page)
  expect bars.size == sheet.width - 1
  for arm in arms {
    expect arm.from <= arm.to
    expect not bars.any(bar => arm.from < bar.at < arm.to and bar.from <= arm.at <= bar.to)
  }

  leaves = drawing.page.all("cells", "rect")[0].area().left - 6.0
  for label in drawing.row_names() {
    expect sheet.width == 1 or arms.any(arm => arm.at == label.anchor().y and arm.to == leaves)
  }
}

test "the cut's line crosses one branch for each cluster" {
  page = draw("a,b,c,d,id\n1,1,5,6,x\n2,3,1,1,y\n3,3,9,9,z\n4,5,2,3,w\n").page
  x = only(page.all("cut", "line")).area().left
  expect strokes(page).0.count(arm => arm.from < x < arm.to) == 3
}

test "a cell's tooltip gives its score, or why it has none" {
  picture = source("a,b,flat,few\n1,3,7,1\n2,1,7,2\n3,2,7,\n")
  expect picture.contains("<title>a × b: −0.50 from 3 shared rows</title>")
  expect picture.contains("<title>a × flat: unknown, with no variation in 3 shared rows</title>")
  expect picture.contains("<title>few × b: unknown, with only 2 shared rows</title>")
  expect heat_map.score_text(-0.004) == "0.00"
}

test "a name can't break the picture" {
  picture = source("</title><script>&\u{1},b\n1,2\n")
  expect not picture.contains("<script") and not picture.contains("\u{1}")
  expect picture.contains("&lt;script&gt;&amp;")
}
