// Whether the first row is read as names or as data, and when it gets a warning.
import server/scenarios { CommandResult, run_command }
import ./dataset { Entry, outcome, parse, refusal }
import ./dialect { Dialect }
import ./main { weather, with_tool, without_ids }
import ./samples { Mark }

const names_warning =
  "corrmap: the first row has numbers, but was taken as names (see --no-header)\n"

test "a table with no header doesn't lose its first row in silence" with scenarios {
  flowers = """
    5.1,1.4,setosa
    4.9,1.4,setosa
    4.7,1.3,setosa
    7.0,4.7,versicolor
    6.4,4.5,versicolor
    6.3,6.0,virginica
    """
  with_tool(() => {
    expect run_command("--list", input: flowers) == CommandResult {
      stdout: "1\t5.1\n1\t1.4\n-\tsetosa\n",
      stderr: names_warning
        + "corrmap: column \"setosa\" has no numbers, so its pairs are unknown\n",
    }
  })
}

test "numbers as names change neither the result nor the exit code" with scenarios {
  with_tool(() => {
    years = weather.replace("height,rain,depth,wet", "2020,2021,2022,2023")
    expect run_command("--list", input: years)
      == CommandResult { stdout: "1\t2022\n1\t2020\n2\t2023\n2\t2021\n", stderr: names_warning }

    // The lost row may be why there are too few groups.
    failed = run_command("--groups 3", input: years)
    expect failed.exit_code == 1 and failed.stderr.starts_with(names_warning)
  })
}

type Reading = number | gap | word

// A cell of the first row, and how it would be read in any other, given --missing -999.
table Top       | text: Str   | with_points: Reading | with_commas: Reading {
  year          | "2020"      | :number              | :number
  padded        | "\" -1e3\"" | :number              | :number
  decimal_point | "1.5"       | :number              | :word
  decimal_comma | "1,5"       | :word                | :number
  blank         | ""          | :gap                 | :gap
  usual_gap     | "NA"        | :gap                 | :gap
  marker        | "-999.0e0"  | :gap                 | :word
  whole_marker  | "-999"      | :gap                 | :gap
  infinity      | "inf"       | :word                | :word
  label         | "height"    | :word                | :word
}

data Stack { top: Top, below: Reading, is_skipped: Bool }

fn Stack.cell(self, row: Int) -> Text {
  match @below {
    :number => if row == 1 { "" } else { "{row}" }
    :gap => "-999"
    :word => "note"
  }
}

test "there's one warning just if the names above the numbers could be a row of data" (
  stacks: [Stack; 3],
  decimal_comma: Bool,
) with scenarios {
  // The last column makes sure that there's something to list.
  var input = stacks.map(stack => stack.top.text).join(";") + ";id\n"
  names = parse(input).columns.map(column => column.name)
  for row in 1..=6 {
    input.add(stacks.map(stack => stack.cell(row)).join(";") + ";x\n")
  }

  var options = "--list --missing -999", readings = List<Reading>()
  if decimal_comma { options.add(" --decimal-comma") }
  for at, stack in stacks {
    if stack.is_skipped {
      options.add(" --skip '{names[at]}'")
    } else if stack.below is :number {
      readings.push(if decimal_comma { stack.top.with_commas } else { stack.top.with_points })
    }
  }

  could_be_data = readings.has(:number) and not readings.has(:word)
  with_tool(() => {
    result = run_command(options, input: input)
    expect result.exit_code == 0
    expect result.stdout.lines().size == 1 + stacks.count(stack => not stack.is_skipped)
    expect result.stderr.count(names_warning) == if could_be_data { 1 } else { 0 }
  })
}

test "--no-header reads the first row as data" with scenarios {
  with_tool(() => {
    expect run_command("--list --no-header", input: "1,2\n2,4\n3,6\n4,8\n5,10\n")
      == CommandResult { stdout: "1\tcolumn 1\n1\tcolumn 2\n" }
    expect run_command("--list --no-header", input: without_ids) == main.refusal(
      1,
      `line 1: "a" in column "column 1" isn't a number (see --missing and --skip)`,
    )

    rows = weather.lines()[1..].join("\n")
    options = each("", "--list", "--skip 'column 2' --missing 1")
    named = run_command(options, input: "column 1,column 2,column 3,column 4\n{rows}")
    expect named.exit_code == 0
    expect run_command("{options} --no-header", input: rows) == named
  })
}

test "with no header, messages give the file's own lines" {
  dialect = Dialect { has_header: false }
  expect refusal("\n \n", dialect) == "the table has no columns to compare"
  expect refusal("\n1,2\n3\n", dialect) == "line 3 has 1 cell, but the first row has 2"
  expect refusal("1,2\n3,\"4\n", dialect) == "line 2: a quote isn't closed"
  expect parse("\n \nx,2\n3,4\n", dialect) fails :not_a_number(3, "column 1", "x")
}

test "with no header, a table is read as if its columns' numbers stood above it" (
  first: [Entry; 3],
  others: List<[Entry; 3]>,
  is_skipped: [Bool; 3],
  separator: Mark,
  has_space: Bool,
  decimal_comma: Bool,
) {
  header: List<Text> = ["column 1", "column 2", "column 3"]
  between = if has_space { "{separator.text} " } else { "{separator.text}" }
  var rows = ""
  for row in [first] + others {
    rows.add(row.map(entry => entry.text()).join(between) + "\n")
  }

  skip = [0, 1, 2].filter(at => is_skipped[at]).map(at => header[at])
  dialect = Dialect { skip, missing: ["0"], decimal_comma }
  expected = outcome("{header.join(separator.text)}\n{rows}", dialect, 1)
  for start in ["", "\u{feff}"] {
    expect outcome(start + rows, Dialect { ..dialect, has_header: false }, 0) == expected
  }
}
