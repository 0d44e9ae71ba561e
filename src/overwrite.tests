// What -o replaces and what it refuses, tried through the real main.
import file_details
import server/scenarios { CommandResult, read_file, run_command, write_file }
import ./analysis { Recipe }
import ./drawings { Sheet, saved_picture }
import ./main {
  lengths, not_a_picture, refusal, two_groups, weather, with_ids, with_tool, without_ids,
}
import ./picture

test "the table is never overwritten" with scenarios {
  with_tool(() => {
    expect run_command("in -o ./in {each("", "--force")}")
      == refusal(2, "--out would overwrite the table")
    expect read_file("in") == weather
  })
}

test "the table's own file is refused before it's read, and any other before it's scored"
    with scenarios {
  damaged = "a,b\n1,2\n3\n"
  with_tool(() => {
    write_file("t", damaged)
    expect run_command("t -o t") == refusal(2, "--out would overwrite the table")
    expect run_command(each("-o t", "-o in"), input: damaged)
      == refusal(1, "line 3 has 1 cell, but the header has 2")
    expect run_command("in --groups 3 -o t") == not_a_picture("t")
  })
}

type RowNumber = Int where 1 <= it <= 6
type RowNumbers = List<RowNumber> where 1 <= it.size <= 8
type Edit = untouched | new_header | no_header | new_values | windows_text

// What filters such as grep, sort, tail and sed might make of the table.
fn filtered(kept: RowNumbers, change: Edit) -> Text {
  lines = weather.lines()
  (header, rows) = (lines[0] + "\n", kept.map(at => lines[at] + "\n").join(""))
  match change {
    :untouched => header + rows
    :new_header => "a,b,c,d\n" + rows
    :no_header => rows
    :new_values => header + rows.replace("\n", "0\n")
    :windows_text => "\u{feff}{header}{rows}\n".replace("\n", "\r\n")
  }
}

test "a table that's piped in is never overwritten, but its earlier results can be" (
  kept: RowNumbers,
  change: Edit,
) with scenarios {
  input = filtered(kept, change)
  with_tool(() => {
    for options in ["", "--force"] {
      refused = run_command("{options} -o in", input: input)
      expect read_file("in") == weather
      expect refused == refusal(2, "--out would overwrite the table")
    }

    for options in ["--list", "--force", "--list"] {
      expect run_command("{options} -o out", input: input).exit_code == 0
      expect read_file("out") == run_command(options, input: input).stdout
    }
  })
}

test "a line of the table protects a file first, however that begins" with scenarios {
  with_tool(() => {
    had = "{each("<svg", "<svg ", saved_picture)}\n6,3,-6,2"
    write_file("out", had)
    expect run_command("in -o out {each("", "--force")}")
      == refusal(2, "--out would overwrite the table")
    expect read_file("out") == had
  })
}

test "--force doesn't replace a file whose last rows are piped in under other names"
    with scenarios {
  with_tool(() => {
    write_file("t", lengths)
    expect run_command("--list --force -o t", input: "a,b,c\n3,30,4\n4,40,1\n5,50,3\n")
      == refusal(2, "--out would overwrite the table")
    expect read_file("t") == lengths
  })
}

test "a table is kept though none of its lines was read" with scenarios {
  with_tool(() => {
    write_file("t", with_ids)
    result = run_command(each("-o t", "-o t in"), input: without_ids)
    expect read_file("t") == with_ids
    expect result == not_a_picture("t")
  })
}

test "--force replaces an earlier list but not the table, and alone it does nothing"
    with scenarios {
  with_tool(() => {
    write_file("t", with_ids)
    expect run_command("t -o t --force") == refusal(2, "--out would overwrite the table")
    expect run_command("t --skip id --list {each("", "--force")}")
      == CommandResult { stdout: "1\ta\n1\tb\n" }

    write_file("groups.txt", "1\tx\n1\ty\n")
    expect run_command("t --list -o groups.txt --force") == CommandResult {}
    expect read_file("groups.txt") == run_command("t --list").stdout
  })
}

// What an existing file begins with. Any bytes may follow.
table Opening | text: Str {
  nothing     | ""
  picture     | saved_picture
  any_svg     | "<svg "
  cut_short   | "<svg"
  capitals    | "<SVG "
  indented    | " {saved_picture}"
  marked      | "\u{feff}{saved_picture}"
  prolog      | "<?xml version=\"1.0\"?>\n{saved_picture}"
  blank_line  | "\n"
  list        | "1\tx\n1\ty\n"
  other_table | "x,y\n1,2\n"
}

test "-o replaces a file just if it's empty or begins as a picture does, or with --force" (
  opening: Opening,
  rest: List<u8>,
  is_piped: Bool,
  is_linked: Bool,
  is_list: Bool,
  is_forced: Bool,
) with scenarios {
  had = concat([opening.text, rest])
  lines = (had.strip_prefix("\u{feff}") else had).split('\n').list()
  shares_line =
    lines.any(line => line.trim() == "height,rain,depth,wet" or line.trim() == "6,3,-6,2")
  force = if is_forced { "--force" } else { "" }
  name = if is_linked { "link" } else { "out" }
  options = "{if is_piped { "-" } else { "in" }} {if is_list { "--list" } else { "" }}"
  with_tool(() => {
    write_file("out", had)
    file_details.make_symlink("out", "link")
    result = run_command("{options} -o {name} {force}", input: weather)
    if shares_line {
      expect result == refusal(2, "--out would overwrite the table")
      expect scenarios.read_file_bytes("out") == had
    } else if is_forced or had.is_empty() or opening is :picture {
      expect result == CommandResult {}
      expect read_file("out") == run_command(options, input: weather).stdout
    } else {
      expect result == not_a_picture(name)
      expect scenarios.read_file_bytes("out") == had
    }
  })
}

test "a picture that an earlier release saved is replaced" with scenarios {
  with_tool(() => {
    write_file("p.svg", saved_picture)
    expect run_command("in -o p.svg") == CommandResult {}
    expect read_file("p.svg") == run_command("in").stdout
  })
}

// What a title can be put together from.
table Phrase | text: Str {
  word       | "Wheat"
  line_break | "\r\n"
  markup     | "</title><\"&>"
  control    | "\u{1}"
  accent     | "é"
}

test "every picture that the program draws is replaced" (
  sheet: Sheet,
  title: List<Phrase>,
  is_long: Bool,
  is_thinned: Bool,
) with scenarios {
  words = title.map(phrase => phrase.text).join("") + "&".repeat(if is_long { 20_000 } else { 0 })
  found = drawings.draw(sheet.csv(), Recipe {
    ..sheet.recipe(),
    thin: if is_thinned { 0.5 } else { none },
  }).found

  with_tool(() => {
    write_file("out", picture.svg(found, words))
    expect run_command("in --list -o out") == CommandResult {}
    expect read_file("out") == two_groups
  })
}

test "a picture is replaced wherever its first read ends" with scenarios {
  with_tool(() => {
    for size in 3700..4000 {
      write_file("out", saved_picture.replace("Last week", "x".repeat(size)))
      expect run_command("in --list -o out") == CommandResult {}
    }
  })
}

const logo = """
  <svg xmlns="http://www.w3.org/2000/svg" width="64" height="64" viewBox="0 0 64 64">
  <title>Logo</title>
  <circle cx="32" cy="32" r="30" fill="#222"/>
  </svg>

  """

test "a hand-made SVG isn't replaced" with scenarios {
  with_tool(() => {
    write_file("logo.svg", logo)
    result = run_command("--list -o logo.svg", input: without_ids)
    expect read_file("logo.svg") == logo
    expect result == not_a_picture("logo.svg")
  })
}

// What an SVG can be put together from. Its maker may have copied some of a picture.
type Element = title | hatching | other_pattern | circle | whole_picture
type Elements = List<Element> where it.size <= 3
type Root = copied | plain | other_font | with_id | around_picture

fn Element.text(self) -> Text {
  match self {
    :title => "<title>Correlation heat map</title>\n"
    :hatching => saved_picture.lines()[3..5].join("\n") + "\n"
    :other_pattern => "<defs><pattern id=\"unknown\" width=\"8\" height=\"8\"/></defs>\n"
    :circle => "<circle r=\"30\"/>\n"
    :whole_picture => saved_picture
  }
}

fn Root.text(self) -> Text {
  tag = saved_picture.lines()[..2].join("\n") + "\n"
  match self {
    :copied => tag
    :plain => logo.lines()[0] + "\n"
    :other_font => tag.replace("Helvetica", "Futura")
    :with_id => tag.replace(" viewBox", " id=\"logo\" viewBox")
    :around_picture => logo.lines()[0] + tag
  }
}

test "an SVG is replaced just if its tag, title and hatching are a picture's" (
  root: Root,
  first: Element,
  second: Element,
  others: Elements,
) with scenarios {
  had = root.text() + ([first, second] + others).map(each => each.text()).join("") + "</svg>\n"
  with_tool(() => {
    write_file("out", had)
    result = run_command("in -o out")
    if (root, first, second) is (:copied, :title, :hatching) {
      expect result == CommandResult {}
    } else {
      expect read_file("out") == had
      expect result == not_a_picture("out")
    }
  })
}

test "a file that can't be read is refused, unless it's empty or --force is given" with scenarios {
  with_tool(() => {
    write_file("out", each(with_ids, saved_picture))
    write_file("empty", "")
    for name in ["out", "empty"] { file_details.chmod("./{name}", 0o200) }
    expect run_command("in -o out") == refusal(2, `"out" can't be read (use --force to replace it)`)
    expect run_command("in -o out --force") == CommandResult {}
    expect run_command("in -o empty") == CommandResult {}
  })
}

test "a picture that can't be written isn't blamed on the command" with scenarios {
  with_tool(() => {
    write_file("out", saved_picture)
    file_details.chmod("out", 0o400)
    expect run_command("in -o out {each("", "--force")}") == refusal(3, `"out": access is denied`)
  })
}

test "a disk error lets nothing through, even with --force" with scenarios {
  with_tool(() => {
    (call, force) = (each(0..8), each("", "--force"))
    scenarios.main_host().edit_disk(disk => { disk.failing_calls = [call] })
    result = run_command("-o in {force}", input: weather)
    calls_left = scenarios.main_host().edit_disk(disk => replace(edit disk.failing_calls, []))
    expect read_file("in") == weather
    if not calls_left.is_empty() {
      expect result == refusal(2, "--out would overwrite the table")
    } else if force.is_empty() {
      expect result == not_a_picture("in")
    } else {
      expect result == refusal(3, `"in": the system reported an error`)
    }
  })
}
