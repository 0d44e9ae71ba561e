// --keep, through the real main. thinning.tests checks the choice itself.
import server/scenarios { CommandResult, read_file, run_command, write_file }
import ./drawings { Sheet, saved_picture }
import ./main { chance_warning, lengths, refusal, with_tool, without_ids }
import ./samples { Tenths, chain }
import ./thin_option { check_dropped, patchy, thinned_list }
import ./viewer { Page }

test "--keep decides its columns first, in the order that they're first named" with scenarios {
  with_tool(() => {
    expect thinned_list("--thin 0.8 --keep a", chain)
      == ["1 c keep - - -", "1 b drop a 0.83 6", "1 a keep - - -", "- d keep - - -"]
    expect thinned_list("--thin 0.8 --keep c --keep a --keep c", chain)
      == ["1 c keep - - -", "1 b drop c -0.89 6", "1 a keep - - -", "- d keep - - -"]
  })
}

test "the columns that --keep leaves undecided are thinned as usual" with scenarios {
  input = "s,r,q,p\n3,5,4,1\n5,3,1,2\n2,2,3,3\n1,1,2,4\n4,4,5,5\n6,6,6,6\n7,7,7,7\n8,8,8,8\n"
  with_tool(() => {
    expect thinned_list("--thin 0.8 --keep p", input)
      == ["1 s keep - - -", "1 r drop s 0.90 8", "1 q drop p 0.83 8", "- p keep - - -"]
  })
}

test "--keep takes a column of text, and leaves an opposite alone with --signed" with scenarios {
  input = "id,x,y,z\np,1,2,5\nq,2,1,4\nr,3,4,3\ns,4,3,2\nt,5,5,1\n"
  with_tool(() => {
    expect thinned_list("--thin 0.8 --signed --keep id --keep y", input)
      == ["- id keep - - -", "- z keep - - -", "1 y keep - - -", "1 x drop y 0.80 5"]
  })
}

test "--keep takes the names that --skip does" with scenarios {
  with_tool(() => {
    write_file(
      "t",
      "001;10;50.0;3\n002;15;59.0;1\n003;20;68.0;4\n004;25;77.0;1\n005;30;86.0;5\n006;35;95.0;2\n",
    )
    stdout = "001;50.0;3\n002;59.0;1\n003;68.0;4\n004;77.0;1\n005;86.0;5\n006;95.0;2\n"
    expect run_command("t --thin 0.9 --table --no-header --skip 'column 1' --keep 'column 3'")
      == CommandResult { stdout, stderr: chance_warning("column 2", "column 3", 6) }

    write_file("t", "x,x\n1,2\n2,4\n3,6\n")
    expect run_command("t --thin 1 --table --min-rows 3 --keep 'x (column 2)'") == CommandResult {
      stdout: "x\n2\n4\n6\n",
      stderr: chance_warning("x (column 1)", "x (column 2)", 3),
    }
  })
}

test "a --keep that can't be carried out says why, and nothing is printed or saved" with scenarios {
  with_tool(() => {
    (options, input, message) = each(
      ("--keep rainfall", chain, `there's no column "rainfall" to keep`),
      ("--skip wt --keep km", lengths, `there's no column "km" to keep`),
      ("--keep a --keep b --keep A", chain, `there's no column "A" to keep`),
      (
        "--skip plot_id --keep plot_id",
        "plot_id,x,y\n1,1,2\n2,2,1\n3,3,4\n4,4,3\n5,5,5\n",
        `can't keep "plot_id": it's skipped`,
      ),
      ("--keep a --keep b", without_ids, `can't keep both "a" and "b": they're twins`),
      (
        "--keep a",
        "a,b\n1,1\n2,2\n3,3\n4,4\n5,5\n,6\n",
        `can't keep "a" in place of its twin "b": it has under nine tenths as many values`,
      ),
      ("--skip a --keep c --keep b", chain, `can't keep both "c" and "b": they're twins`),
      (
        "--keep patchy",
        patchy,
        `can't keep "patchy" in place of its twin "p": it has under nine tenths as many values`,
      ),
    )
    write_file("old", saved_picture)
    for output in ["", "--list", "--table", "-o new", "-o old"] {
      expect run_command("--thin 0.8 {options} {output}", input: input) == refusal(1, message)
    }

    expect read_file("new") is none and read_file("old") == saved_picture
  })
}

test "--keep needs --thin" with scenarios {
  with_tool(() => {
    expect run_command("--list --keep a", input: chain)
      == refusal(2, "--keep needs --thin (see --help)")
  })
}

test "a named column looks like any other kept one" with scenarios {
  with_tool(() => {
    options = "--thin 0.8 {each("", "--list", "--table")}"
    expect run_command("{options} --keep d --keep b", input: chain)
      == run_command(options, input: chain)
  })
}

test "a named column is in every result, and changes no score, order or group" (
  sheet: Sheet,
  tenths: Tenths,
  is_skipped: [Bool; 5],
) with scenarios {
  (input, plain) = (sheet.csv(), sheet.options(is_skipped))
  with_tool(() => {
    unthinned = run_command("{plain} --list", input: input).stdout
    cells =
      Page(run_command(plain, input: input).stdout).all("cells", "text").map(cell => cell.text)
    for line in unthinned.lines() {
      name = line.cut('\t').1 else panic("a line has a name")
      options = "{plain} --thin {F64(tenths) / 10.0} --keep {name}"
      listed = run_command("{options} --list", input: input)

      // Which tables are refused is checked against a plain version, in thinning.tests.
      if listed.stderr.starts_with("corrmap: can't keep \"{name}\" in place of its twin") {
        expect listed.exit_code == 1 and listed.stdout == ""
        continue
      }

      expect not check_dropped(sheet, options).has(name)
      lines = listed.stdout.lines().map(each => each.split('\t').list())
      expect lines.map(fields => "{fields[0]}\t{fields[1]}\n").join("") == unthinned
      page = Page(run_command(options, input: input).stdout)
      expect page.all("cells", "text").map(cell => cell.text) == cells
    }
  })
}
