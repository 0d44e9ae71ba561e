// The command: reads a table, and prints or saves what's found in it.
import cli
import io
import system
import ./analysis { Cut, NoColumnToKeep, Recipe, default_recipe }
import ./correlation { Method, MinRows }
import ./cutting { TooFewGroups }
import ./dataset
import ./dialect { Dialect }
import ./distance { Likeness }
import ./excerpt
import ./failure { bad_command, bad_table, lost_output, out_of_reach }
import ./listing
import ./overwrite
import ./picture
import ./score_text
import ./thinning { Clash, Threshold }
import ./warnings

// The result is all that's ever written, and only to a path that was checked against the table.
claim never uses files except [files.read, io.save_or_print]

claim before io.save_or_print(output, _) {
  any Input.read_all(input) returned table {
    overwrite.check_before_scoring(table, output) returned _
      and if input is :named(path) {
        any io.stat(named) returned found {
          named == path and overwrite.check_before_reading(found, output) returned _
        }
      }
  }
}

// Wherever the table came from, a save destroys nothing but a picture, unless the user forces it.
claim before io.save_or_print(output, _) {
  if output is some(path) {
    overwrite.is_replaceable(path) or any cli.read<Options> returned options { options.force }
  }
}

type GroupCount = Int where it >= 1

// The value of --cut. It may have been copied from the picture, whose minus sign isn't a hyphen.
data CutValue { number: F64 }

CutValue is Shown {
  fn text(self) -> Text { "{@number}" }
}

CutValue is FromText {
  misfit = "has to be a number, such as 0.5 or 1e-8"
  fn read(text: Str) -> CutValue? { CutValue { number: try score_text.read(text) } }
}

// Draws a table's correlations as an SVG heat map, with related columns in blocks beside a tree.
data Options {
  file: cli.FileOrDash?,  // a CSV or TSV table (default: standard input)
  out: cli.File?,  // where to save the result (default: standard output)
  force: Bool,  // let --out replace a file that isn't an earlier picture
  list: Bool,  // list the columns and their groups in place of the picture
  table: Bool,  // give the table without the columns that --thin drops, in place of the picture
  title: Text = picture.default_title,  // the heading of the picture
  method: Method = default_recipe.method,  // how to score a pair
  signed: Bool,  // keep columns that move in opposite directions apart
  min_rows: MinRows = default_recipe.min_rows,  // a pair that shares fewer rows is unknown
  groups: GroupCount?,  // cut the tree where it has at least N groups
  cut: CutValue?,  // cut the tree at a mean correlation of R (-1.0 to 1.0)
  thin: Threshold?,  // say which columns to keep, and drop their twins at a strength of R or more
  keep: List<Text>,  // have --thin keep this column, and drop its twins
  no_header: Bool,  // read the first row as data, and name the columns "column 1" and so on
  skip: List<Text>,  // leave out this column
  missing: List<Text>,  // read this text as a gap, as in --missing -999
  decimal_comma: Bool,  // read 1,5 as one and a half
}
  where -1.0 <= (cut?.number else 0.0) <= 1.0, "--cut must be -1.0 to 1.0",
    groups is none or cut is none, "--groups and --cut can't be used together",
    signed or (cut?.number else 0.0) >= 0.0, "a negative --cut needs --signed",
    not table or thin is not none, "--table needs --thin",
    keep.is_empty() or thin is not none, "--keep needs --thin",
    not (table and list), "--table and --list can't be used together"

Options is cli.Cli {
  file as "FILE",
  out as "-o --out FILE",
  method as "--method",
  groups as "--groups N",
  cut as "--cut R",
  thin as "--thin R",
  keep as "--keep NAME",
  skip as "--skip NAME"
}

fn Options.dialect(self) -> Dialect {
  Dialect {
    skip: @skip,
    missing: @missing,
    decimal_comma: @decimal_comma,
    has_header: not @no_header,
  }
}

fn Options.recipe(self) -> Recipe {
  cut: Cut = match (@groups, @cut) {
    (some(count), _) => :groups(count)
    (none, some(r)) => :at(r.number)
    (none, none) => :automatic
  }

  likeness: Likeness = if @signed { :signed } else { :strength }
  Recipe { method: @method, likeness, min_rows: @min_rows, cut, thin: @thin, keep: @keep }
}

// Where the table comes from.
type Input = named(Path) | redirected(io.File) | piped

fn Input.new(file: Path?) -> Input {
  claim if succeeds and file is some(path) { result is :named(named) and named == path }

  if file is some(path) { return :named(path) }
  if io.open_stdin() is some(redirected) { :redirected(redirected) } else { :piped }
}

fn Input.stat(self) -> io.Stat? {
  match self {
    :named(path) => io.stat(path)
    :redirected(file) => file.stat()
    :piped => none
  }
}

fn Input.read_all(self) -> List<u8> {
  match self {
    :named(path) => io.reader(path).read_all()
    :redirected(file) => file.read_all()
    :piped => io.read_stdin()
  }
}

fn parse_table(text: Str, dialect: Dialect) -> dataset.Dataset {
  dataset.parse(text, dialect) catch problem { fail bad_table(problem.message()) }
}

// Words each refusal of a --groups or a --keep that this table can't meet.
fn analyze_table(measurements: dataset.Dataset, options: Options) -> analysis.Analysis {
  analysis.analyze(measurements, options.recipe()) catch e {
    names = measurements.columns.map(column => column.name)
    fail out_of_reach(match e {
      TooFewGroups(few) =>
        "no cut of the tree gives more than {few.most.with_noun("group", "groups")}"
      NoColumnToKeep { name } if options.skip.has(name) => "can't keep \"{name}\": it's skipped"
      NoColumnToKeep { name } => "there's no column \"{name}\" to keep"
      Clash(:twins(column, earlier)) =>
        "can't keep both \"{names[earlier]}\" and \"{names[column]}\": they're twins"
      Clash(:too_patchy(column, twin)) =>
        "can't keep \"{names[column]}\" in place of its twin \"{names[twin]}\": "
          + "it has under nine tenths as many values"
    })
  }
}

fn say(message: Str) { Log.line("corrmap: {system.unquoted_line(message)}") }

fn run(options: Options) {
  output = options.out?.path()
  bytes = {
    input = Input(options.file?.path())
    overwrite.check_before_reading(input.stat(), output)
    input.read_all()
  } catch io.Error(e) {
    fail bad_command("{e}")
  }

  source = bytes.utf8() else fail bad_table("the table isn't UTF-8 text")
  measurements = parse_table(source, options.dialect())
  overwrite.check_before_scoring(bytes, output, options.force)
  if measurements.names_could_be_data {
    say("the first row has numbers, but was taken as names (see --no-header)")
  }

  found = analyze_table(measurements, options)
  for column in 0..found.names.size {
    if warnings.for_column(found, column) is some(warning) { say(warning) }
  }

  text = if options.table {
    excerpt.without_columns(source, measurements.layout, found.dropped())
  } else if options.list {
    listing.text(found)
  } else {
    picture.svg(found, options.title)
  }

  io.save_or_print(output, add => add(text)) catch e { fail lost_output("{e}") }
}

fn main() -> u8 {
  options = cli.read<Options>("corrmap") catch e { return cli.report(e) }
  run(options) catch e {
    say(e.message)
    return e.exit_code
  }

  0
}
