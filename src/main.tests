// These tests run the real main on a simulated machine.
import server/scenarios { CommandResult, read_file, run_command, start_command, write_file }
import ./drawings { Sheet, saved_picture }
import ./samples { Tenths, chain }
import ./viewer { Page }

// Depth mirrors height, and wet follows rain.
pub const weather = """
  height,rain,depth,wet
  1,5,-1.1,6
  2,1,-2,1
  3,9,-3.2,9
  4,2,-4,3
  5,8,-4.9,7
  6,3,-6,2
  """

pub const two_groups = "1\tdepth\n1\theight\n2\twet\n2\train\n"

pub const lengths = "cm,mm,wt\n1,10,3\n2,20,1\n3,30,4\n4,40,1\n5,50,3\n"

pub const with_ids = "id,a,b\n1,1,2\n2,2,4\n3,3,6\n4,4,8\n5,5,9\n"
pub const without_ids = "a,b\n1,2\n2,4\n3,6\n4,8\n5,9\n"

pub fn with_tool(scene: fn()) {
  scenarios.run(main, autostart: false, files: [("in", weather)], scene)
}

pub fn refusal(exit_code: Int, message: Str) -> CommandResult {
  CommandResult { exit_code, stderr: "corrmap: {message}\n" }
}

pub fn not_a_picture(name: Str) -> CommandResult {
  refusal(2, "\"{name}\" isn't an earlier picture (use --force to replace it)")
}

pub fn chance_warning(dropped: Str, stand_in: Str, rows: Int) -> Text {
  "corrmap: column \"{dropped}\" is dropped for \"{stand_in}\" on only {rows} shared rows, "
    + "so the match may be chance (see --min-rows)\n"
}

fn group_labels(options: Str) -> Text {
  run_command("in --list {options}").stdout.lines().map(line => line[..1]).sorted().join("")
}

test "the groups are listed from a file or standard input, to a file or standard output"
    with scenarios {
  with_tool(() => {
    expect run_command("in --list") == CommandResult { stdout: two_groups }
    expect run_command(each("--list", "--list -"), input: weather)
      == CommandResult { stdout: two_groups }
    expect run_command("in --list -o out") == CommandResult {}
    expect read_file("out") == two_groups
  })
}

test "the picture is printed or saved" with scenarios {
  with_tool(() => {
    printed = run_command("in")
    expect printed.exit_code == 0 and printed.stderr == ""
    expect printed.stdout.starts_with("<svg ") and printed.stdout.ends_with("</svg>\n")
    expect run_command("in -o out") == CommandResult {}
    expect read_file("out") == printed.stdout
  })
}

const wind_and_rain: [u8] = embed "golden/wind_and_rain.svg"

test "a picture with a title, a dropped column and unknown pairs is exactly as recorded"
    with scenarios {
  input = "x,y,id\n1,5,p\n2,4,q\n3,3,r\n4,1,s\n5,2,t\n"
  with_tool(() => {
    drawn = run_command("--thin 0.9 --title 'Wind & rain'", input: input)
    expect drawn.exit_code == 0 and drawn.stdout == wind_and_rain.utf8_lossy()
  })
}

test "the heading says what was done" with scenarios {
  with_tool(() => {
    printed = run_command("in --title 'Wind & rain' --method spearman --signed --min-rows 4").stdout
    expect printed.contains(">Wind &amp; rain</text>")
    expect printed.contains(
      ">4 columns, 6 rows, 1 group. Spearman correlation (r), clustered by r.<"
    )
    expect printed.contains(">unknown: under 4 shared rows, or no variation<")
  })
}

test "options change the groups" with scenarios {
  with_tool(() => {
    expect group_labels("--signed") == "--11"
    expect group_labels("--signed --cut -1") == "1111"
    expect group_labels("--groups 1") == "1111"
    expect group_labels("--cut 0.99") == "--11"
    expect group_labels("--cut 1") == "----"
    expect group_labels("--cut 1 --method spearman") == "--11"
    expect group_labels("--min-rows 7") == "----"
    expect group_labels("--skip rain") == "-11"
    expect group_labels("--missing 1 --missing 2") == "----"
  })
}

test "the automatic cut may group just two copies, and --cut takes in their near match"
    with scenarios {
  input = "cm,mm,tape\n10,100,10\n20,200,21\n30,300,30\n40,400,39\n50,500,50\n"
  with_tool(() => {
    write_file("in", input)
    expect group_labels("") == "-11" and group_labels("--cut 0.99") == "111"
  })
}

test "five shared rows are enough by default, and four aren't" with scenarios {
  with_tool(() => {
    four_rows = "a,b\n1,1\n2,2\n3,3\n4,4\n"
    expect run_command("--list", input: four_rows + "5,5\n").stdout == "1\ta\n1\tb\n"
    expect run_command("--list", input: four_rows + "5,\n,5\n").stdout == "-\ta\n-\tb\n"
  })
}

test "each failure has its message and exit code" with scenarios {
  with_tool(() => {
    expect run_command("") == refusal(1, "the table has no columns to compare")
    expect run_command("", input: [0xff]) == refusal(1, "the table isn't UTF-8 text")
    expect run_command("in --groups 3") == refusal(1, "no cut of the tree gives more than 2 groups")
    expect run_command("--list --groups 3", input: weather)
      == refusal(1, "no cut of the tree gives more than 2 groups")
    expect run_command("x") == refusal(2, `"x": no such file or folder`)
    expect run_command("in -o x/out") == refusal(3, `"x/out": no such file or folder`)
    expect run_command("--list -o nowhere/groups.txt", input: lengths)
      == refusal(3, `"nowhere/groups.txt": no such file or folder`)
    for options in [
      "--min-rows 2",
      "--groups 0",
      "--cut 1.5",
      "--cut -0.5",
      "--cut 0.5 --groups 2",
      "--thin",
      "--thin 1.01",
      "--thin -0.1",
      "--thin -0.1 --signed",
      "--thin nan",
      "--thin high",
    ] {
      expect run_command("in {options}").exit_code == 2
    }
  })
}

// The list that --thin gives for a table, with spaces in place of its tabs.
fn thinned_list(options: Str, input: Str) -> List<Text> {
  result = run_command("--list {options}", input: input)
  expect result.exit_code == 0 and result.stdout.ends_with("\n") and not result.stdout.has(' ')
  result.stdout.lines().map(line => line.replace("\t", " "))
}

test "--thin lists each column's fate, and keeps opposites with --signed" with scenarios {
  with_tool(() => {
    expect thinned_list("--thin 0.8", chain)
      == ["1 c drop b -0.89 6", "1 b keep - - -", "1 a drop b 0.83 6", "- d keep - - -"]
    expect thinned_list("--thin 0.8 --signed", chain)
      == ["1 a keep - - -", "1 b drop a 0.83 6", "- d keep - - -", "- c keep - - -"]
  })
}

test "twins needn't be in one group, and a column of text is kept" with scenarios {
  with_tool(() => {
    expect thinned_list("--thin 0.8 --cut 0.9", "id,x,y\np,1,2\nq,2,1\nr,3,4\ns,4,3\nt,5,5\n")
      == ["- id keep - - -", "- y drop x 0.80 5", "- x keep - - -"]
  })
}

const patchy = "patchy,p,r,q\n1,2,2,1\n2,1,6,3\n3,4,4,2\n4,3,10,5\n5,6,8,4\n6,5,12,6\n"
  + ",9,2,1\n,1,18,9\n,8,4,2\n,2,,8\n"

test "a patchy column doesn't stand in for a full one" with scenarios {
  with_tool(() => {
    expect thinned_list("--thin 0.8", patchy)
      == ["1 r drop q 1.00 9", "1 q keep - - -", "1 patchy drop q 0.89 6", "- p keep - - -"]
  })
}

test "columns that barely overlap are both kept" with scenarios {
  input = "early,late\n5,\n1,\n7,\n2,\n1,2\n2,4\n3,6\n,9\n,1\n,8\n,3\n"
  with_tool(() => {
    expect thinned_list("--thin 0.9 --min-rows 3", input)
      == ["1 early keep - - -", "1 late keep - - -"]
  })
}

test "the heading says how many columns are kept, and at what R" with scenarios {
  with_tool(() => {
    (options, said) = each(
      ("0.8", "2 of 4 columns, at |r| ≥ 0.8"),
      ("0.8 --signed", "3 of 4 columns, at r ≥ 0.8"),
      ("0.999995 --skip d", "3 of 3 columns, at |r| ≥ 0.999995"),
      ("1", "4 of 4 columns, at |r| ≥ 1"),
      ("-0", "1 of 4 columns, at |r| ≥ 0"),
    )
    expect run_command("--thin {options}", input: chain).stdout.contains(". Kept {said}.<")
  })
}

// Checks that the list, the picture and the table agree, and returns the dropped columns' names.
fn check_dropped(sheet: Sheet, options: Str) -> List<Text> {
  (input, names) = (sheet.csv(), sheet.names())
  listed = run_command("{options} --list", input: input).stdout
  lines = listed.lines().map(line => line.split('\t').list())
  dropped: List<Text> = lines.filter(fields => fields[2] == "drop").map(fields => fields[1])
  labels = Page(run_command(options, input: input).stdout).all("row-names", "text")
  expect labels.filter(label => label.get("font-weight") != "bold").map(label => label.text)
    == dropped

  staying = List.filled_by(names.size, at => at).filter(at => not dropped.has(names[at]))
  rows = input.lines().map(line => line.split(',').list())
  expect run_command("{options} --table", input: input).stdout
    == rows.map(row => staying.map(at => row[at]).join(",") + "\n").join("")

  dropped
}

test "the table lacks just the columns that the list and the picture show as dropped" (
  sheet: Sheet,
  tenths: Tenths,
  is_skipped: [Bool; 5],
) with scenarios {
  options = "--thin {F64(tenths) / 10.0} {sheet.options(is_skipped)}"
  with_tool(() => { _ = check_dropped(sheet, options) })
}

test "--keep decides its columns first, in the order that they're first named" with scenarios {
  with_tool(() => {
    expect thinned_list("--thin 0.8 --keep a", chain)
      == ["1 c keep - - -", "1 b drop a 0.83 6", "1 a keep - - -", "- d keep - - -"]
    expect thinned_list("--thin 0.8 --keep c --keep a --keep c", chain)
      == ["1 c keep - - -", "1 b drop c -0.89 6", "1 a keep - - -", "- d keep - - -"]
  })
}

test "the columns that --keep leaves undecided are thinned as usual" with scenarios {
  input = "s,r,q,p\n3,5,4,1\n5,3,1,2\n2,2,3,3\n1,1,2,4\n4,4,5,5\n6,6,6,6\n7,7,7,7\n8,8,8,8\n"
  with_tool(() => {
    expect thinned_list("--thin 0.8 --keep p", input)
      == ["1 s keep - - -", "1 r drop s 0.90 8", "1 q drop p 0.83 8", "- p keep - - -"]
  })
}

test "--keep takes a column of text, and leaves an opposite alone with --signed" with scenarios {
  input = "id,x,y,z\np,1,2,5\nq,2,1,4\nr,3,4,3\ns,4,3,2\nt,5,5,1\n"
  with_tool(() => {
    expect thinned_list("--thin 0.8 --signed --keep id --keep y", input)
      == ["- id keep - - -", "- z keep - - -", "1 y keep - - -", "1 x drop y 0.80 5"]
  })
}

test "--keep takes the names that --skip does" with scenarios {
  with_tool(() => {
    write_file(
      "t",
      "001;10;50.0;3\n002;15;59.0;1\n003;20;68.0;4\n004;25;77.0;1\n005;30;86.0;5\n006;35;95.0;2\n",
    )
    stdout = "001;50.0;3\n002;59.0;1\n003;68.0;4\n004;77.0;1\n005;86.0;5\n006;95.0;2\n"
    expect run_command("t --thin 0.9 --table --no-header --skip 'column 1' --keep 'column 3'")
      == CommandResult { stdout, stderr: chance_warning("column 2", "column 3", 6) }

    write_file("t", "x,x\n1,2\n2,4\n3,6\n")
    expect run_command("t --thin 1 --table --min-rows 3 --keep 'x (column 2)'") == CommandResult {
      stdout: "x\n2\n4\n6\n",
      stderr: chance_warning("x (column 1)", "x (column 2)", 3),
    }
  })
}

test "a --keep that can't be carried out says why, and nothing is printed or saved" with scenarios {
  with_tool(() => {
    (options, input, message) = each(
      ("--keep rainfall", chain, `there's no column "rainfall" to keep`),
      ("--skip wt --keep km", lengths, `there's no column "km" to keep`),
      ("--keep a --keep b --keep A", chain, `there's no column "A" to keep`),
      (
        "--skip plot_id --keep plot_id",
        "plot_id,x,y\n1,1,2\n2,2,1\n3,3,4\n4,4,3\n5,5,5\n",
        `can't keep "plot_id": it's skipped`,
      ),
      ("--keep a --keep b", without_ids, `can't keep both "a" and "b": they're twins`),
      (
        "--keep a",
        "a,b\n1,1\n2,2\n3,3\n4,4\n5,5\n,6\n",
        `can't keep "a" in place of its twin "b": it has under nine tenths as many values`,
      ),
      ("--skip a --keep c --keep b", chain, `can't keep both "c" and "b": they're twins`),
      (
        "--keep patchy",
        patchy,
        `can't keep "patchy" in place of its twin "p": it has under nine tenths as many values`,
      ),
    )
    write_file("old", saved_picture)
    for output in ["", "--list", "--table", "-o new", "-o old"] {
      expect run_command("--thin 0.8 {options} {output}", input: input) == refusal(1, message)
    }

    expect read_file("new") is none and read_file("old") == saved_picture
  })
}

test "--keep needs --thin" with scenarios {
  with_tool(() => {
    expect run_command("--list --keep a", input: chain)
      == refusal(2, "--keep needs --thin (see --help)")
  })
}

test "a named column looks like any other kept one" with scenarios {
  with_tool(() => {
    options = "--thin 0.8 {each("", "--list", "--table")}"
    expect run_command("{options} --keep d --keep b", input: chain)
      == run_command(options, input: chain)
  })
}

test "a named column is in every result, and changes no score, order or group" (
  sheet: Sheet,
  tenths: Tenths,
  is_skipped: [Bool; 5],
) with scenarios {
  (input, plain) = (sheet.csv(), sheet.options(is_skipped))
  with_tool(() => {
    unthinned = run_command("{plain} --list", input: input).stdout
    cells =
      Page(run_command(plain, input: input).stdout).all("cells", "text").map(cell => cell.text)
    for line in unthinned.lines() {
      name = line.cut('\t').1 else panic("a line has a name")
      options = "{plain} --thin {F64(tenths) / 10.0} --keep {name}"
      listed = run_command("{options} --list", input: input)

      // Which tables are refused is checked against a plain version, in thinning.tests.
      if listed.stderr.starts_with("corrmap: can't keep \"{name}\" in place of its twin") {
        expect listed.exit_code == 1 and listed.stdout == ""
        continue
      }

      expect not check_dropped(sheet, options).has(name)
      lines = listed.stdout.lines().map(each => each.split('\t').list())
      expect lines.map(fields => "{fields[0]}\t{fields[1]}\n").join("") == unthinned
      page = Page(run_command(options, input: input).stdout)
      expect page.all("cells", "text").map(cell => cell.text) == cells
    }
  })
}
