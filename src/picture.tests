// These tests read the SVG back, and check what a viewer would see.
import ./analysis { Recipe }
import ./dataset
import ./distance { Likeness }
import ./palette

fn draw(text: Str) -> Text {
  svg(analysis.analyze(dataset.parse(text), Recipe { min_rows: 3 }))
}

fn between(text: Str, before: Str, after: Str) -> Text {
  (_, some(rest)) = text.cut_text(before) else panic("the picture has no {before}")
  rest.cut_text(after).0
}

// The elements with this tag in the group with this id. Each is on a line of its own.
fn elements(picture: Str, id: Str, tag: Str) -> List<Text> {
  group = between(picture.replace("\"", "'"), "<g id='{id}'", "</g>")
  group.lines().filter(line => line.starts_with("<{tag} ")).map(line => "{line}")
}

fn attribute(element: Str, name: Str) -> Text { between(element, " {name}='", "'") }

fn number(element: Str, name: Str) -> F64 {
  attribute(element, name).to_float() else panic("{name} is a number")
}

fn content(element: Str) -> Text { between(element, ">", "<") }

// The name that's written beside the stretch of the matrix from `start` to `start + size`.
fn name_beside(labels: [Text], start: F64, size: F64) -> Text {
  [label] = labels.filter(each => start < number(each, "y") < start + size) else panic("one name")
  content(label)
}

type Value = Int where 0 <= it <= 3
type Width = Int where 1 <= it <= 6
data Sheet { width: Width, rows: [[Value?; 6]; 7] }

fn Sheet.names(self) -> List<Text> { List.filled_by(@width, at => "c{at}") }

fn Sheet.csv(self) -> Text {
  lines = @rows.map(row => row[..@width].map(cell => cell.map(n => "{n}") else "NA").join(","))
  @names().join(",") + "\n" + lines.join("\n")
}

test "each column is named once, in the same order down and across" (sheet: Sheet) {
  picture = draw(sheet.csv())
  down = elements(picture, "row-names", "text").map(label => content(label))
  expect down == elements(picture, "column-names", "text").map(label => content(label))
  expect down.sorted() == sheet.names()
}

test "each cell has the shade of the two columns that are named beside it" (sheet: Sheet) {
  matrix = analysis.analyze(dataset.parse(sheet.csv()), Recipe { min_rows: 3 }).matrix
  picture = draw(sheet.csv())
  rows = elements(picture, "row-names", "text")
  columns = elements(picture, "column-names", "text")
  cells = elements(picture, "cells", "rect")
  var seen = Set<(Int, Int)>()
  for cell in cells {
    a = sheet.names().find(name_beside(rows, number(cell, "y"), number(cell, "height")))
      else panic("it's a column's name")
    b = sheet.names().find(name_beside(columns, number(cell, "x"), number(cell, "width")))
      else panic("it's a column's name")
    _ = seen.add((a, b))
    expect attribute(cell, "fill")
      == if matrix.pair(a, b).score is :known(r) { "{palette.shade(r)}" } else { "url(#unknown)" }
  }

  expect seen.size == cells.size == sheet.width * sheet.width
}

test "the outlines are squares on the diagonal, around just the groups" (sheet: Sheet) {
  found = analysis.analyze(dataset.parse(sheet.csv()), Recipe { min_rows: 3 })
  picture = svg(found)
  labels = elements(picture, "row-names", "text")
  outlined = elements(picture, "blocks", "rect").map(block => {
    (top, size) = (number(block, "y"), number(block, "height"))
    expect number(block, "x") == top and number(block, "width") == size
    labels.filter(label => top < number(label, "y") < top + size).map(label => content(label))
  })

  expect outlined == found.runs.filter(run => run.size > 1).map(run => run.map(at => "c{at}"))
}

data Stroke { from: F64, to: F64, at: F64 }

// The level strokes of the drawn tree, and its upright ones.
fn strokes(picture: Str) -> (List<Stroke>, List<Stroke>) {
  var arms = List<Stroke>(), bars = List<Stroke>()
  for path in elements(picture, "tree", "path") {
    route = attribute(path, "d")
    ["M", x1, y1, "H", x, "V", y2, "H", x2] = route.words().list() else panic("it's a bracket")
    [foot1, top, bar, bottom, foot2] =
      [x1, y1, x, y2, x2].map(n => n.to_float() else panic("a number")) else panic("there are five")
    arms += [Stroke { from: bar, to: foot1, at: top }, Stroke { from: bar, to: foot2, at: bottom }]
    bars.push(Stroke { from: top, to: bottom, at: bar })
  }

  (arms, bars)
}

test "the drawn tree reaches each row, and no two strokes cross" (
  sheet: Sheet,
  likeness: Likeness,
) {
  picture = svg(analysis.analyze(dataset.parse(sheet.csv()), Recipe { min_rows: 3, likeness }))
  (arms, bars) = strokes(picture)
  expect bars.size == sheet.width - 1
  for arm in arms {
    expect arm.from <= arm.to
    expect not bars.any(bar => arm.from < bar.at < arm.to and bar.from <= arm.at <= bar.to)
  }

  for label in elements(picture, "row-names", "text") {
    expect sheet.width == 1 or arms.any(arm => arm.at == number(label, "y") and arm.to == -6.0)
  }
}

test "the cut's line crosses one branch for each cluster" {
  picture = draw("a,b,c,d,id\n1,1,5,6,x\n2,3,1,1,y\n3,3,9,9,z\n4,5,2,3,w\n")
  x = number(elements(picture, "cut", "line")[0], "x1")
  expect strokes(picture).0.count(arm => arm.from < x < arm.to) == 3
}

test "a cell's tooltip gives its score, or why it has none" {
  picture = draw("a,b,flat,few\n1,3,7,1\n2,1,7,2\n3,2,7,\n")
  expect picture.contains("<title>a × b: −0.50 from 3 shared rows</title>")
  expect picture.contains("<title>a × flat: unknown, with no variation in 3 shared rows</title>")
  expect picture.contains("<title>few × b: unknown, with only 2 shared rows</title>")
  expect heat_map.score_text(-0.004) == "0.00"
}

test "a name can't break the picture" {
  picture = draw("</title><script>&\u{1},b\n1,2\n")
  expect not picture.contains("<script") and not picture.contains("\u{1}")
  expect picture.contains("&lt;script&gt;&amp;")
}
