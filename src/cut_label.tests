// The number beside the cut's line, and giving it back as --cut.
import server/scenarios { CommandResult, read_file, run_command, write_file }
import ./analysis { Recipe }
import ./drawings { Sheet, saved_picture }
import ./main { with_tool }
import ./samples
import ./viewer { Page, only }

fn label_in(svg: Str) -> Text { only(Page(svg).all("cut", "text")).text }

test "beside a fork at 0.7, the cut's label has just the decimals that it needs" {
  (r, label) = each(
    (0.7, "0.70"),
    (0.696, "0.70"),
    (0.705, "0.71"),
    (0.704, "0.704"),
    (0.70012, "0.7001"),
    (0.700001, "0.700001"),
    (1.0, "1.00"),
    (-0.001, "0.00"),
  )
  page =
    drawings.draw("x,y\n1,1\n2,2\n3,5\n4,3\n5,4\n", Recipe { likeness: :signed, cut: :at(r) }).page
  expect only(page.all("cut", "text")).text == "cut at {label}"
}

test "the cut's label has a third decimal where two would give other groups" with scenarios {
  input = "a,b,c,d\n4,5,1,7\n2,9,1,4\n5,4,6,6\n6,3,9,6\n2,2,7,6\n3,6,4,6\n"
  with_tool(() => {
    write_file("p.svg", saved_picture)
    expect run_command("-o p.svg", input: input) == CommandResult {}
    expect label_in(read_file("p.svg") else "") == "cut at 0.454"
    expect run_command("--list --cut 0.454", input: input) == run_command("--list", input: input)
  })
}

test "a negative label can be given as --cut just as it's written" with scenarios {
  with_tool(() => {
    drawn = run_command("in --signed --cut -0.5")
    expect label_in(drawn.stdout) == "cut at −0.50"
    expect run_command("in --signed --cut −0.50") == drawn
  })
}

test "a list takes a --cut with the picture's minus sign too" with scenarios {
  input = "a,b,c\n1,2,4\n2,1,2\n3,4,5\n4,3,1\n5,5,3\n"
  with_tool(() => {
    expect run_command("--list --signed --cut −0.50", input: input)
      == CommandResult { stdout: "1\ta\n1\tb\n1\tc\n" }
  })
}

type FewGroups = Int where 1 <= it <= 2
type ForkNumber = Int where 0 <= it <= 4
type Nudge = Int where -3 <= it <= 3
type Zeros = Int where 0 <= it <= 4

// A cut that's asked for lies near a fork, since rounding can only carry it across one of those.
type Choice = automatic | groups(FewGroups) | near(ForkNumber, Nudge, Zeros)

fn Choice.option(self, sheet: Sheet) -> Text {
  match self {
    :automatic => ""
    :groups(count) => "--groups {count}"
    :near(fork, nudge, zeros) => {
      heights = samples.clusters_of(sheet.draw().found.tree).map(cluster => cluster.0)
      height = (heights.get(fork) else 0) + nudge * Int(10).pow(zeros)
      "--cut {distance.similarity(height.clamp(0, sheet.likeness.farthest())).to_fixed(6)}"
    }
  }
}

test "the cut's label, given as --cut, gives the picture's groups, and no shorter rounding does" (
  sheet: Sheet,
  choice: Choice,
) with scenarios {
  (scoring, cut) = (sheet.options(), choice.option(sheet))
  with_tool(() => {
    write_file("t", sheet.csv())
    listed = run_command("t {scoring} {cut} --list")
    if choice is :groups(_) and listed.stderr.starts_with("corrmap: no cut of the tree") { return }

    label = label_in(run_command("t {scoring} {cut}").stdout)
    number = label.trim_prefix("cut at ")
    expect listed.exit_code == 0 and run_command("t {scoring} --cut {number} --list") == listed

    places = (number.cut('.').1 else "").size
    expect places >= 2
    for fewer in 2..places {
      // The label doesn't show which way a line that's near a half would be rounded.
      either_way = [-1e-9, 1e-9].map(nudge => (viewer.to_number(number) + nudge).to_fixed(fewer))
      expect either_way.any(shorter => run_command("t {scoring} --cut {shorter} --list") != listed)
    }
  })
}
