// These tests read the SVG back, and check what a viewer would see.
import ./analysis { Recipe }
import ./dataset
import ./palette

fn draw(text: Str) -> Text {
  svg(analysis.analyze(dataset.parse(text), Recipe { min_rows: 3 }))
}

fn between(text: Str, before: Str, after: Str) -> Text {
  (_, some(rest)) = text.cut_text(before) else panic("the picture has no {before}")
  rest.cut_text(after).0
}

// The elements with this tag in the group with this id. Each is on a line of its own.
fn elements(picture: Str, id: Str, tag: Str) -> List<Text> {
  group = between(picture.replace("\"", "'"), "<g id='{id}'", "</g>")
  group.lines().filter(line => line.starts_with("<{tag} ")).map(line => "{line}")
}

fn attribute(element: Str, name: Str) -> Text { between(element, " {name}='", "'") }

fn number(element: Str, name: Str) -> F64 {
  attribute(element, name).to_float() else panic("{name} is a number")
}

fn content(element: Str) -> Text { between(element, ">", "<") }

// The name that's written beside the stretch of the matrix from `start` to `start + size`.
fn name_beside(labels: [Text], start: F64, size: F64) -> Text {
  [label] = labels.filter(each => start < number(each, "y") < start + size) else panic("one name")
  content(label)
}

type Value = Int where 0 <= it <= 3
type Width = Int where 1 <= it <= 6
data Sheet { width: Width, rows: [[Value?; 6]; 7] }

fn Sheet.names(self) -> List<Text> { List.filled_by(@width, at => "c{at}") }

fn Sheet.csv(self) -> Text {
  lines = @rows.map(row => row[..@width].map(cell => cell.map(n => "{n}") else "NA").join(","))
  @names().join(",") + "\n" + lines.join("\n")
}

test "each column is named once, in the same order down and across" (sheet: Sheet) {
  picture = draw(sheet.csv())
  down = elements(picture, "row-names", "text").map(label => content(label))
  expect down == elements(picture, "column-names", "text").map(label => content(label))
  expect down.sorted() == sheet.names()
}

test "each cell has the shade of the two columns that are named beside it" (sheet: Sheet) {
  matrix = analysis.analyze(dataset.parse(sheet.csv()), Recipe { min_rows: 3 }).matrix
  picture = draw(sheet.csv())
  rows = elements(picture, "row-names", "text")
  columns = elements(picture, "column-names", "text")
  cells = elements(picture, "cells", "rect")
  var seen = Set<(Int, Int)>()
  for cell in cells {
    a = sheet.names().find(name_beside(rows, number(cell, "y"), number(cell, "height")))
      else panic("it's a column's name")
    b = sheet.names().find(name_beside(columns, number(cell, "x"), number(cell, "width")))
      else panic("it's a column's name")
    _ = seen.add((a, b))
    expect attribute(cell, "fill")
      == if matrix.pair(a, b).score is :known(r) { "{palette.shade(r)}" } else { "url(#unknown)" }
  }

  expect seen.size == cells.size == sheet.width * sheet.width
}

test "a cell's tooltip gives its score, or why it has none" {
  picture = draw("a,b,flat,few\n1,3,7,1\n2,1,7,2\n3,2,7,\n")
  expect picture.contains("<title>a × b: −0.50 from 3 shared rows</title>")
  expect picture.contains("<title>a × flat: unknown, with no variation in 3 shared rows</title>")
  expect picture.contains("<title>few × b: unknown, with only 2 shared rows</title>")
  expect heat_map.score_text(-0.004) == "0.00"
}

test "a name can't break the picture" {
  picture = draw("</title><script>&\u{1},b\n1,2\n")
  expect not picture.contains("<script") and not picture.contains("\u{1}")
  expect picture.contains("&lt;script&gt;&amp;")
}
