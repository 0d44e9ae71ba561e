// The guards on -o. They run once each, in this order, and refuse a file that:
//
//   1. is the very file that the table is about to be read from.
//   2. has the table's first or last line.
//   3. has anything in it, and isn't an earlier picture.
//
// --force lifts the third, and no other. `check_before_reading` is the first, and
// `check_before_scoring` is the other two, since those wait until the table has been parsed.
import io
import ./failure { Failure, bad_command, lost_output }
import ./opening

// `table` is none if there's no file to compare, as with a pipe.
pub fn check_before_reading(table: io.Stat?, output: Path?) {
  claim if succeeds and table is some(source) and output is some(path) {
    last io.stat(path) returned found
      and not (found is some(target) and target.is_same_file(source))
  }

  (some(source), some(path)) = (table, output) else return
  existing = io.stat(path) catch e { fail lost_output("{e}") }
  if existing is some(target) and target.is_same_file(source) { fail would_overwrite() }
}

pub fn check_before_scoring(table: [u8], output: Path?, force: Bool) {
  claim if succeeds and output is some(path) {
    has_line_of_table(path, table) returned false
      or has_line_of_table(path, table) failed io.Error { reason: :denied, .. }
  }

  path = output else return
  search = search_for_table(path, table)
  if search is :found { fail would_overwrite() }
  if not force { refuse_unless_empty_or_picture(path) }

  // This comes last, so that a file that takes --force is refused as such. Forcing doesn't make up
  // for a search that didn't finish.
  if search is :broken(e) { fail lost_output("{e}") }
}

fn would_overwrite() -> Failure { bad_command("--out would overwrite the table") }

fn needs_force(path: Path, reason: Str) -> Failure {
  bad_command("\"{path.display()}\" {reason} (use --force to replace it)")
}

// Whether there's an ordinary file here with something in it.
fn has_contents(path: Path) -> Bool {
  io.stat(path) is some(file) and file.kind is :file and file.size > 0
}

type Search = found | not_found | broken(io.Error)

fn search_for_table(path: Path, table: [u8]) -> Search {
  is_found = has_line_of_table(path, table) catch e {
    // The user couldn't have piped in a file that they may not read.
    return if e.reason is :denied { :not_found } else { :broken(e) }
  }

  if is_found { :found } else { :not_found }
}

// A pipe doesn't say which file it came from, and filters such as grep may lie between. But a file
// that has the table's first or last line is taken to be data, and not an earlier result.
fn has_line_of_table(path: Path, table: [u8]) -> Bool {
  if not has_contents(path) { return false }

  rows = (table.strip_prefix("\u{feff}") else table).trim()
  (first, last) = (rows.cut('\n').0.trim(), (rows.cut_last('\n').1 else rows).trim())
  var is_found = false
  io.open(path).each_line(line => {
    if line.trim() == first or line.trim() == last { is_found = true }
  })

  is_found
}

// Any file but an earlier picture may be a table or a drawing, and even a list is a table.
fn refuse_unless_empty_or_picture(path: Path) {
  if not (has_contents(path) catch e { fail lost_output("{e}") }) { return }

  is_picture = is_earlier_picture(path) catch _ { fail needs_force(path, "can't be read") }
  if not is_picture { fail needs_force(path, "isn't an earlier picture") }
}

// A picture may be huge, and its title of any length, so this reads more of it only as needed.
fn is_earlier_picture(path: Path) -> Bool {
  file = io.open(path)
  var wanted = 4096
  loop {
    size = min(wanted, file.size())
    start = file.read_exact(0, size) else return false
    match opening.judge(start) {
      :own => return true
      :foreign => return false
      :undecided if size < wanted => return false  // That was the whole file.
      :undecided => wanted *= 2
    }
  }
}

// Whether the place was seen to have nothing to lose, or to begin as this program's pictures do.
pub spec fn is_replaceable(path: Path) -> Bool {
  (any io.stat(named) returned found {
    named == path and not (found is some(file) and file.kind is :file and file.size > 0)
  })
    or every contents: List<u8> {
      if io.holds(path.display(), contents) {
        any size in 0..=contents.size { opening.judge(contents[..size]) is :own }
      }
    }
}
