// Chooses the number that's written at the cut's line.
import ./analysis { Analysis }
import ./cutting
import ./distance { Distance }
import ./score_text

// The line's correlation, rounded to the fewest decimals, from two, with which --cut gives the same
// groups.
pub fn number(height: Distance, found: Analysis) -> Text {
  r = distance.similarity(height)
  for places in 2..=6 {
    // A half that's rounded down may land on the next fork, so it's also tried rounded up.
    for label in [r, min(r + 1e-9, 1.0)].map(near => score_text.for_picture(near, places)) {
      if gives_same_groups(label, found) { return label }
    }
  }

  panic("six decimals give the line's own height")
}

// Cuts the tree again, as --cut would if it were given this label.
fn gives_same_groups(label: Str, found: Analysis) -> Bool {
  r = score_text.read(label) else panic("a label is a number")
  cutting.cut(found.tree, found.recipe.likeness.distance(r)) == found.runs
}
