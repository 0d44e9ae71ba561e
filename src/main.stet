// The command: reads a table, and prints or saves what's found in it.
import cli
import io
import system
import ./analysis { Cut, NoColumnToKeep, Recipe }
import ./correlation { Method, MinRows }
import ./cutting { TooFewGroups }
import ./dataset { Dialect }
import ./distance { Likeness }
import ./excerpt
import ./picture
import ./thinning { Clash, Threshold }

// The result is all that's ever written, and only to a path that was checked against the table.
claim never uses files except [files.read, io.save_or_print]

claim before io.save_or_print(path, _) {
  any read_input(_, output) returned table {
    output == path and refuse_to_overwrite_source(table, path) returned _
  }
}

// Whether the place was seen to have nothing to lose, or to begin as this program's pictures do.
spec fn is_replaceable(path: Path) -> Bool {
  (any io.stat(named) returned found {
    named == path and not (found is some(file) and file.kind is :file and file.size > 0)
  })
    or every contents: List<u8> {
      if io.holds(path.display(), contents) {
        any size in 0..=contents.size { picture.is_own(contents[..size]) }
      }
    }
}

// Wherever the table came from, a save destroys nothing but a picture, unless the user forces it.
claim before io.save_or_print(output, _) {
  if output is some(path) {
    is_replaceable(path) or any cli.read<Options> returned options { options.force }
  }
}

type GroupCount = Int where it >= 1

// A number that may have been copied from the picture, whose minus sign isn't a hyphen.
data Copied { number: F64 }

Copied is Shown {
  fn text(self) -> Text { "{@number}" }
}

Copied is FromText {
  misfit = "has to be a number, such as 0.5 or 1e-8"
  fn read(text: Str) -> Copied? { Copied { number: try correlation.read_score(text) } }
}

// Draws a table's correlations as an SVG heat map, with related columns in blocks beside a tree.
data Options {
  file: cli.FileOrDash?,  // a CSV or TSV table (default: standard input)
  out: cli.File?,  // where to save the result (default: standard output)
  force: Bool,  // let --out replace a file that isn't an earlier picture
  list: Bool,  // list the columns and their groups in place of the picture
  table: Bool,  // give the table without the columns that --thin drops, in place of the picture
  title: Text = picture.default_title,  // the heading of the picture
  method: Method = :pearson,  // how to score a pair
  signed: Bool,  // keep columns that move in opposite directions apart
  min_rows: MinRows = 5,  // a pair that shares fewer rows is unknown
  groups: GroupCount?,  // cut the tree where it has at least N groups
  cut: Copied?,  // cut the tree at a mean correlation of R (-1.0 to 1.0)
  thin: Threshold?,  // say which columns to keep, and drop their twins at a strength of R or more
  keep: List<Text>,  // have --thin keep this column, and drop its twins
  no_header: Bool,  // read the first row as data, and name the columns "column 1" and so on
  skip: List<Text>,  // leave out this column
  missing: List<Text>,  // read this text as a gap, as in --missing -999
  decimal_comma: Bool,  // read 1,5 as one and a half
}
  where -1.0 <= (cut?.number else 0.0) <= 1.0, "--cut must be -1.0 to 1.0",
    groups is none or cut is none, "--groups and --cut can't be used together",
    signed or (cut?.number else 0.0) >= 0.0, "a negative --cut needs --signed",
    not table or thin is not none, "--table needs --thin",
    keep.is_empty() or thin is not none, "--keep needs --thin",
    not (table and list), "--table and --list can't be used together"

Options is cli.Cli {
  file as "FILE",
  out as "-o --out FILE",
  method as "--method",
  groups as "--groups N",
  cut as "--cut R",
  thin as "--thin R",
  keep as "--keep NAME",
  skip as "--skip NAME"
}

fn Options.dialect(self) -> Dialect {
  Dialect {
    skip: @skip,
    missing: @missing,
    decimal_comma: @decimal_comma,
    has_header: not @no_header,
  }
}

fn Options.recipe(self) -> Recipe {
  cut: Cut = match (@groups, @cut) {
    (some(count), _) => :groups(count)
    (none, some(r)) => :at(r.number)
    (none, none) => :automatic
  }

  likeness: Likeness = if @signed { :signed } else { :strength }
  Recipe { method: @method, likeness, min_rows: @min_rows, cut, thin: @thin, keep: @keep }
}

type Failure { exit_code: u8, message: Text }

fn bad_table(message: Str) -> Failure { Failure { exit_code: 1, message } }
fn bad_command(message: Str) -> Failure { Failure { exit_code: 2, message } }
fn lost_output(message: Str) -> Failure { Failure { exit_code: 3, message } }
fn would_overwrite() -> Failure { bad_command("--out would overwrite the table") }

fn needs_force(path: Path, reason: Str) -> Failure {
  bad_command("\"{path.display()}\" {reason} (use --force to replace it)")
}

fn refuse_to_overwrite(table: io.Stat?, output: Path?) {
  claim if succeeds and table is some(source) and output is some(path) {
    last io.stat(path) returned found
      and not (found is some(target) and target.is_same_file(source))
  }

  (some(source), some(path)) = (table, output) else return
  existing = io.stat(path) catch e { fail lost_output("{e}") }
  if existing is some(target) and target.is_same_file(source) { fail would_overwrite() }
}

// Reads the named file or standard input, unless that's the file that the result would replace.
fn read_input(input: Path?, output: Path?) -> List<u8> {
  claim if succeeds and input is some(path) {
    any io.stat(named) returned table {
      named == path and refuse_to_overwrite(table, output) returned _
    }
  }

  if input is some(path) {
    refuse_to_overwrite(io.stat(path), output)
    return io.reader(path).read_all()
  }

  redirected = io.open_stdin() else return io.read_stdin()
  refuse_to_overwrite(redirected.stat(), output)
  redirected.read_all()
}

// Whether there's an ordinary file here with something in it.
fn has_contents(path: Path) -> Bool {
  io.stat(path) is some(file) and file.kind is :file and file.size > 0
}

// A picture may be huge, and its title of any length, so this reads more of it only as needed.
fn is_earlier_picture(path: Path) -> Bool {
  file = io.open(path)
  var wanted = 4096
  loop {
    size = min(wanted, file.size())
    start = file.read_exact(0, size) else return false
    if size < wanted or picture.is_enough_to_judge(start) { return picture.is_own(start) }
    wanted *= 2
  }
}

// Any file but an earlier picture may be a table or a drawing, and even a list is a table.
fn refuse_to_replace_data(output: Path?) {
  path = output else return
  if not (has_contents(path) catch e { fail lost_output("{e}") }) { return }

  is_picture = is_earlier_picture(path) catch _ { fail needs_force(path, "can't be read") }
  if not is_picture { fail needs_force(path, "isn't an earlier picture") }
}

// A pipe doesn't say which file it came from, and filters such as grep may lie between. But a file
// that has the table's first or last line is taken to be data, and not an earlier result.
fn could_be_source(path: Path, table: [u8]) -> Bool {
  if not has_contents(path) { return false }

  rows = (table.strip_prefix("\u{feff}") else table).trim()
  (first, last) = (rows.cut('\n').0.trim(), (rows.cut_last('\n').1 else rows).trim())
  var is_found = false
  io.open(path).each_line(line => {
    if line.trim() == first or line.trim() == last { is_found = true }
  })

  is_found
}

fn refuse_to_overwrite_source(table: [u8], output: Path?, force: Bool) {
  claim if succeeds and output is some(path) {
    could_be_source(path, table) returned false
      or could_be_source(path, table) failed io.Error { reason: :denied, .. }
  }

  path = output else return
  is_source = could_be_source(path, table) catch e {
    if e.reason is :denied { return }  // The user couldn't have piped it in, either.

    // A file that can't be read is refused as such, but forcing doesn't skip the search.
    if not force { refuse_to_replace_data(output) }
    fail lost_output("{e}")
  }

  if is_source { fail would_overwrite() }
}

fn parse_table(text: Str, dialect: Dialect) -> dataset.Dataset {
  dataset.parse(text, dialect) catch problem { fail bad_table(problem.message()) }
}

fn analyze_table(measurements: dataset.Dataset, options: Options) -> analysis.Analysis {
  analysis.analyze(measurements, options.recipe()) catch e {
    fail bad_table(match e {
      TooFewGroups(few) =>
        "no cut of the tree gives more than {few.most.with_noun("group", "groups")}"
      NoColumnToKeep { name } if options.skip.has(name) => "can't keep \"{name}\": it's skipped"
      NoColumnToKeep { name } => "there's no column \"{name}\" to keep"
      Clash(clash) => clash.message(measurements.columns.map(column => column.name))
    })
  }
}

fn say(message: Str) { Log.line("corrmap: {system.unquoted_line(message)}") }

fn run(options: Options) {
  input = options.file?.path()
  output = options.out?.path()
  bytes = read_input(input, output) catch io.Error(e) { fail bad_command("{e}") }
  source = bytes.utf8() else fail bad_table("the table isn't UTF-8 text")
  measurements = parse_table(source, options.dialect())
  refuse_to_overwrite_source(bytes, output, options.force)
  if not options.force { refuse_to_replace_data(output) }
  if measurements.names_could_be_data {
    say("the first row has numbers, but was taken as names (see --no-header)")
  }

  found = analyze_table(measurements, options)
  for column in 0..found.names.size {
    if found.warning(column) is some(warning) { say(warning) }
  }

  text = if options.table {
    excerpt.without_columns(source, measurements.layout, found.dropped())
  } else if options.list {
    found.listing()
  } else {
    picture.svg(found, options.title)
  }

  io.save_or_print(output, add => add(text)) catch e { fail lost_output("{e}") }
}

fn main() -> u8 {
  options = cli.read<Options>("corrmap") catch e { return cli.report(e) }
  run(options) catch failure {
    say(failure.message)
    return failure.exit_code
  }

  0
}
