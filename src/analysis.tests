import unicode
import ./drawings { Sheet }

test "the list has each column in order, with the number of its group" (sheet: Sheet) {
  found = analyze(dataset.parse(sheet.csv()), sheet.recipe())
  var expected = "", number = 0
  for run in found.runs {
    if run.size > 1 { number += 1 }
    for column in run {
      expected.add(if run.size > 1 { "{number}\tc{column}\n" } else { "-\tc{column}\n" })
    }
  }

  expect found.listing() == expected
}

test "a name can't add a line or a field to the list" {
  listing = analyze(dataset.parse("\"a\n1\tb\",c\n1,2\n"), Recipe {}).listing()
  expect listing.lines().map(line => line.count("\t")) == [1, 1]
}

test "a name with a line break and one with a tab aren't listed alike" {
  lines = analyze(dataset.parse("\"a\nb\",\"a\tb\"\n1,2\n"), Recipe {}).listing().lines()
  expect lines[0] != lines[1]
}

// What may come between two letters of a name, where a reader can't see which it is.
const joints: List<Text> = [
  " ",
  "  ",
  "\n",
  "\r\n",
  "\t",
  "\u{a0}",
  "",
  "\u{200b}",
  "\u{1}",
  "\u{2}",
  "é",
  "e\u{301}",
]

type Joint = Int where 0 <= it < 12

fn as_seen(label: Str) -> Text {
  unicode.nfd(unicode.words(label.replace("\u{200b}", "")).join(" "))
}

test "a reader can tell every column from the others, in the list and in the picture" (
  chosen: [Joint; 4],
) {
  drawing = drawings.draw(chosen.map(at => "\"a{joints[at]}b\"").join(",") + "\n")
  listed = drawing.found.listing().lines().map(line => as_seen(line))
  drawn = drawing.row_names().map(label => as_seen(label.text))
  expect Set.of(listed).size == 4
  expect Set.of(drawn).size == 4
}
