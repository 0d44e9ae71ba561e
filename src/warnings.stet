// The two warnings that a column can get.
import ./analysis { Analysis }

// On fewer shared rows than this, unrelated columns often pass for twins.
const telling_rows = 20

spec fn is_dropped_on_few_rows(found: Analysis, column: Size) -> Bool {
  column < found.names.size
    and found.fate(column) is some(:drop(stand_in))
    and found.matrix.pair(column, stand_in).shared_rows < 20
}

// No column needs both, since one that can't be scored has no twin, and so isn't dropped.
pub fn for_column(found: Analysis, column: Size) -> Text? {
  require column < found.names.size

  claim (result is none)
    == (found.matrix.pair(column, column).score is :known(_)
      and not is_dropped_on_few_rows(found, column))

  chance_match(found, column) else unscored(found, column)
}

// Why a column's dropping is in doubt, if it is.
fn chance_match(found: Analysis, column: Size) -> Text? {
  require column < found.names.size

  claim (result is not none) == is_dropped_on_few_rows(found, column)

  some(:drop(stand_in)) = found.fate(column) else return none
  rows = found.matrix.pair(column, stand_in).shared_rows
  if rows >= telling_rows { return none }
  "column \"{found.names[column]}\" is dropped for \"{found.names[stand_in]}\" "
    + "on only {rows} shared rows, so the match may be chance (see --min-rows)"
}

// Why a column can't be scored even against itself, if it can't.
fn unscored(found: Analysis, column: Size) -> Text? {
  require column < found.names.size

  claim (result is none) == (found.matrix.pair(column, column).score is :known(_))

  own = found.matrix.pair(column, column)
  reason: Text = match own.score {
    :known(_) => return none
    :no_variation => "never varies"
    :too_few_rows if own.shared_rows == 0 => "has no numbers"
    :too_few_rows => "has fewer than {found.recipe.min_rows} numbers"
  }

  "column \"{found.names[column]}\" {reason}, so its pairs are unknown"
}
