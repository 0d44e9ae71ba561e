// Draws the matrix, with the columns' names along two of its sides.
import markup
import ./analysis { Analysis }
import ./correlation { Correlation, Pair }
import ./frame { Frame }
import ./palette

// The fill of an unknown cell. It's hatched so that it can't be taken for a score of zero.
pub const hatching: Html = """
  <pattern id="unknown" width="4" height="4" patternUnits="userSpaceOnUse" patternTransform="rotate(45)">
  <rect width="4" height="4" fill="#e2e2e2"/><rect width="1.2" height="4" fill="#969696"/></pattern>
  """

// Writes a score with two decimals, and no sign on one that rounds to zero.
pub fn score_text(r: Correlation) -> Text {
  digits = r.abs().to_fixed(2)
  if r < 0.0 and digits != "0.00" { "−{digits}" } else { digits }
}

fn describe(pair: Pair) -> Text {
  rows = pair.shared_rows.with_noun("shared row", "shared rows")
  match pair.score {
    :known(r) => "{score_text(r)} from {rows}"
    :too_few_rows => "unknown, with only {rows}"
    :no_variation => "unknown, with no variation in {rows}"
  }
}

fn cell(found: Analysis, frame: Frame, order: [Size], row: Int, column: Int) -> Html {
  (a, b) = (order[row], order[column])
  pair = found.matrix.pair(a, b)
  (x, y, size) = (column * frame.cell, row * frame.cell, frame.cell)
  tip: Html = "<title>{found.names[a]} × {found.names[b]}: {describe(pair)}</title>"
  :known(r) = pair.score
    else return "<rect x='{x}' y='{y}' width='{size}' height='{size}' fill='url(#unknown)'>{tip}</rect>\n"

  square: Html =
    "<rect x='{x}' y='{y}' width='{size}' height='{size}' fill='{palette.shade(r)}'>{tip}</rect>\n"
  if not frame.has_room_for_numbers() { return square }
  (across, down) = (frame.middle(column), frame.middle(row))
  "{square}<text x='{across}' y='{down}' dy='.35em' fill='{palette.ink_on(r)}' pointer-events='none'>{score_text(r)}</text>\n"
}

pub fn cells(found: Analysis, frame: Frame) -> Html {
  order = found.tree.columns()
  rows = List.filled_by(order.size, row => {
    Html.join(List.filled_by(order.size, column => cell(found, frame, order, row, column)))
  })

  "<g id='cells' font-size='10' text-anchor='middle' shape-rendering='crispEdges'>\n{rows}</g>\n"
}

// How far the names are from the matrix.
pub const name_offset = 6

pub fn names(found: Analysis, frame: Frame) -> Html {
  var rows = List<Html>(), columns = List<Html>()
  edge = frame.side + name_offset
  for place, column in found.tree.columns() {
    (name, middle) = (found.names[column], frame.middle(place))
    rows.push("<text x='{edge}' y='{middle}' dy='.35em'>{name}</text>\n")
    columns.push("<text x='{-edge}' y='{middle}' dy='.35em'>{name}</text>\n")
  }

  """
    <g id="row-names" font-size="{frame.font}">
    {rows}</g>
    <g id="column-names" font-size="{frame.font}" text-anchor="end" transform="rotate(-90)">
    {columns}</g>

    """
}
