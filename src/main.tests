// The command as a whole, run on a simulated machine. The tests of each subject are in a file of
// that name, and import these tables and helpers.
import server/scenarios { CommandResult, read_file, run_command, write_file }

// Depth mirrors height, and wet follows rain.
pub const weather = """
  height,rain,depth,wet
  1,5,-1.1,6
  2,1,-2,1
  3,9,-3.2,9
  4,2,-4,3
  5,8,-4.9,7
  6,3,-6,2
  """

pub const two_groups = "1\tdepth\n1\theight\n2\twet\n2\train\n"

pub const lengths = "cm,mm,wt\n1,10,3\n2,20,1\n3,30,4\n4,40,1\n5,50,3\n"

pub const with_ids = "id,a,b\n1,1,2\n2,2,4\n3,3,6\n4,4,8\n5,5,9\n"
pub const without_ids = "a,b\n1,2\n2,4\n3,6\n4,8\n5,9\n"

pub fn with_tool(scene: fn()) {
  scenarios.run(main, autostart: false, files: [("in", weather)], scene)
}

pub fn refusal(exit_code: Int, message: Str) -> CommandResult {
  CommandResult { exit_code, stderr: "corrmap: {message}\n" }
}

pub fn not_a_picture(name: Str) -> CommandResult {
  refusal(2, "\"{name}\" isn't an earlier picture (use --force to replace it)")
}

pub fn chance_warning(dropped: Str, stand_in: Str, rows: Int) -> Text {
  "corrmap: column \"{dropped}\" is dropped for \"{stand_in}\" on only {rows} shared rows, "
    + "so the match may be chance (see --min-rows)\n"
}

fn group_labels(options: Str) -> Text {
  run_command("in --list {options}").stdout.lines().map(line => line[..1]).sorted().join("")
}

test "the groups are listed from a file or standard input, to a file or standard output"
    with scenarios {
  with_tool(() => {
    expect run_command("in --list") == CommandResult { stdout: two_groups }
    expect run_command(each("--list", "--list -"), input: weather)
      == CommandResult { stdout: two_groups }
    expect run_command("in --list -o out") == CommandResult {}
    expect read_file("out") == two_groups
  })
}

test "the picture is printed or saved" with scenarios {
  with_tool(() => {
    printed = run_command("in")
    expect printed.exit_code == 0 and printed.stderr == ""
    expect printed.stdout.starts_with("<svg ") and printed.stdout.ends_with("</svg>\n")
    expect run_command("in -o out") == CommandResult {}
    expect read_file("out") == printed.stdout
  })
}

const wind_and_rain: [u8] = embed "golden/wind_and_rain.svg"

test "a picture with a title, a dropped column and unknown pairs is exactly as recorded"
    with scenarios {
  input = "x,y,id\n1,5,p\n2,4,q\n3,3,r\n4,1,s\n5,2,t\n"
  with_tool(() => {
    drawn = run_command("--thin 0.9 --title 'Wind & rain'", input: input)
    expect drawn.exit_code == 0 and drawn.stdout == wind_and_rain.utf8_lossy()
  })
}

test "the heading says what was done" with scenarios {
  with_tool(() => {
    printed = run_command("in --title 'Wind & rain' --method spearman --signed --min-rows 4").stdout
    expect printed.contains(">Wind &amp; rain</text>")
    expect printed.contains(
      ">4 columns, 6 rows, 1 group. Spearman correlation (r), clustered by r.<"
    )
    expect printed.contains(">unknown: under 4 shared rows, or no variation<")
  })
}

test "options change the groups" with scenarios {
  with_tool(() => {
    expect group_labels("--signed") == "--11"
    expect group_labels("--signed --cut -1") == "1111"
    expect group_labels("--groups 1") == "1111"
    expect group_labels("--cut 0.99") == "--11"
    expect group_labels("--cut 1") == "----"
    expect group_labels("--cut 1 --method spearman") == "--11"
    expect group_labels("--min-rows 7") == "----"
    expect group_labels("--skip rain") == "-11"
    expect group_labels("--missing 1 --missing 2") == "----"
  })
}

test "the automatic cut may group just two copies, and --cut takes in their near match"
    with scenarios {
  input = "cm,mm,tape\n10,100,10\n20,200,21\n30,300,30\n40,400,39\n50,500,50\n"
  with_tool(() => {
    write_file("in", input)
    expect group_labels("") == "-11" and group_labels("--cut 0.99") == "111"
  })
}

test "five shared rows are enough by default, and four aren't" with scenarios {
  with_tool(() => {
    four_rows = "a,b\n1,1\n2,2\n3,3\n4,4\n"
    expect run_command("--list", input: four_rows + "5,5\n").stdout == "1\ta\n1\tb\n"
    expect run_command("--list", input: four_rows + "5,\n,5\n").stdout == "-\ta\n-\tb\n"
  })
}

test "each failure has its message and exit code" with scenarios {
  with_tool(() => {
    expect run_command("") == refusal(1, "the table has no columns to compare")
    expect run_command("", input: [0xff]) == refusal(1, "the table isn't UTF-8 text")
    expect run_command("in --groups 3") == refusal(1, "no cut of the tree gives more than 2 groups")
    expect run_command("--list --groups 3", input: weather)
      == refusal(1, "no cut of the tree gives more than 2 groups")
    expect run_command("x") == refusal(2, `"x": no such file or folder`)
    expect run_command("in -o x/out") == refusal(3, `"x/out": no such file or folder`)
    expect run_command("--list -o nowhere/groups.txt", input: lengths)
      == refusal(3, `"nowhere/groups.txt": no such file or folder`)
    for options in [
      "--min-rows 2",
      "--groups 0",
      "--cut 1.5",
      "--cut -0.5",
      "--cut 0.5 --groups 2",
      "--thin",
      "--thin 1.01",
      "--thin -0.1",
      "--thin -0.1 --signed",
      "--thin nan",
      "--thin high",
    ] {
      expect run_command("in {options}").exit_code == 2
    }
  })
}
