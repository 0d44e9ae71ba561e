import ./drawings { Sheet }

test "the list has each column in order, with the number of its group" (sheet: Sheet) {
  found = analyze(dataset.parse(sheet.csv()), sheet.recipe())
  var expected = "", number = 0
  for run in found.runs {
    if run.size > 1 { number += 1 }
    for column in run {
      expected.add(if run.size > 1 { "{number}\tc{column}\n" } else { "-\tc{column}\n" })
    }
  }

  expect found.listing() == expected
}

test "a name can't add a line or a field to the list" {
  listing = analyze(dataset.parse("\"a\n1\tb\",c\n1,2\n"), Recipe {}).listing()
  expect listing.lines().map(line => line.count("\t")) == [1, 1]
}

test "a name with a line break and one with a tab aren't listed alike" {
  lines = analyze(dataset.parse("\"a\nb\",\"a\tb\"\n1,2\n"), Recipe {}).listing().lines()
  expect lines[0] != lines[1]
}
