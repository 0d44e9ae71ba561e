import unicode
import ./analysis { Recipe, analyze }
import ./dataset
import ./drawings { Sheet }
import ./samples { Tenths }

test "the list has each column in order, with the number of its group" (sheet: Sheet) {
  found = analyze(dataset.parse(sheet.csv()), sheet.recipe())
  var expected = "", number = 0
  for run in found.runs {
    if run.size > 1 { number += 1 }
    for column in run {
      expected.add(if run.size > 1 { "{number}\tc{column}\n" } else { "-\tc{column}\n" })
    }
  }

  expect text(found) == expected
}

test "thinning adds each column's fate to its line, and changes nothing else" (
  sheet: Sheet,
  tenths: Tenths,
) {
  table = dataset.parse(sheet.csv())
  whole = analyze(table, sheet.recipe())
  found = analyze(table, Recipe { ..sheet.recipe(), thin: F64(tenths) / 10.0 })
  fates = thinning.thin(whole.matrix, sheet.likeness, F64(tenths) / 10.0)
  var expected = ""
  for place, column in whole.tree.columns() {
    expected.add(text(whole).lines()[place])
    :drop(stand_in) = fates[column] else {
      expected.add("\tkeep\t-\t-\t-\n")
      continue
    }

    pair = whole.matrix.pair(column, stand_in)
    :known(r) = pair.score else panic("twins have a score")
    score = r.to_fixed(2).replace("-0.00", "0.00")
    expected.add("\tdrop\tc{stand_in}\t{score}\t{pair.shared_rows}\n")
  }

  expect text(found) == expected
}

test "a listed score that rounds to zero has no sign, and its rows have no comma" {
  csv = "a,b\n" + "0,0\n0,1\n1,0\n1,1\n".repeat(300) + "0,1\n"
  expect text(analyze(dataset.parse(csv), Recipe { thin: 0.0 })).lines().sorted()
    == ["-\ta\tkeep\t-\t-\t-", "-\tb\tdrop\ta\t0.00\t1201"]
}

test "a stand-in is named as on its own line, and can't add a line or a field" {
  found =
    analyze(dataset.parse("\"a\n1\tb\",c\n1,2\n2,4\n3,6\n"), Recipe { min_rows: 3, thin: 1.0 })
  name = "a\u{fffd}1\u{fffd}b"
  expect text(found) == "1\t{name}\tkeep\t-\t-\t-\n1\tc\tdrop\t{name}\t1.00\t3\n"
}

test "a name can't add a line or a field to the list" {
  listing = text(analyze(dataset.parse("\"a\n1\tb\",c\n1,2\n"), Recipe {}))
  expect listing.lines().map(line => line.count("\t")) == [1, 1]
}

test "a name with a line break and one with a tab aren't listed alike" {
  lines = text(analyze(dataset.parse("\"a\nb\",\"a\tb\"\n1,2\n"), Recipe {})).lines()
  expect lines[0] != lines[1]
}

// What may come between two letters of a name, where a reader can't see which it is.
const joints: List<Text> = [
  " ",
  "  ",
  "\n",
  "\r\n",
  "\t",
  "\u{a0}",
  "",
  "\u{200b}",
  "\u{1}",
  "\u{2}",
  "é",
  "e\u{301}",
]

type Joint = Int where 0 <= it < 12

fn as_seen(label: Str) -> Text {
  unicode.nfd(unicode.words(label.replace("\u{200b}", "")).join(" "))
}

test "a reader can tell every column from the others, in the list and in the picture" (
  chosen: [Joint; 4],
) {
  drawing = drawings.draw(chosen.map(at => "\"a{joints[at]}b\"").join(",") + "\n")
  listed = text(drawing.found).lines().map(line => as_seen(line))
  drawn = drawing.row_names().map(label => as_seen(label.text))
  expect Set.of(listed).size == 4
  expect Set.of(drawn).size == 4
}
