// Writes what --list gives.
import printf
import ./analysis { Analysis, group_at }
import ./score_text
import ./thinning { Fate }

// A line for each column, in order, with tabs between its fields: its group's number, or - if it's
// alone, then its name, and then any fate.
pub fn text(found: Analysis) -> Text {
  groups = found.groups()
  var lines = ""
  for place, column in found.tree.columns() {
    label = group_at(groups, place).map(group => "{group.number}") else "-"
    lines.add("{label}\t{name_field(found, column)}")
    if found.fate(column) is some(fate) { lines.add("\t{fate_fields(found, column, fate)}") }
    lines.add("\n")
  }

  lines
}

fn name_field(found: Analysis, column: Size) -> Text {
  printf.replace_control_chars(found.names[column])
}

// The four fields that thinning adds to a column's line.
fn fate_fields(found: Analysis, column: Size, fate: Fate) -> Text {
  :drop(stand_in) = fate else return "keep\t-\t-\t-"
  pair = found.matrix.pair(column, stand_in)
  :known(r) = pair.score else panic("twins have a score")
  "drop\t{name_field(found, stand_in)}\t{score_text.for_list(r)}\t{pair.shared_rows}"
}
