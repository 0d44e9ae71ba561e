// Draws the matrix, with its groups outlined and the columns' names along two of its sides.
import colors { Color }
import markup
import ./analysis { Analysis, Group, group_at }
import ./correlation { Pair }
import ./frame { Frame }
import ./palette
import ./score_text

fn describe(pair: Pair) -> Text {
  rows = pair.shared_rows.with_noun("shared row", "shared rows")
  match pair.score {
    :known(r) => "{score_text.for_picture(r)} from {rows}"
    :too_few_rows => "unknown, with only {rows}"
    :no_variation => "unknown, with no variation in {rows}"
  }
}

// An unknown cell is filled with the hatching that opening.stet defines.
fn cell(found: Analysis, frame: Frame, order: [Size], row: Int, column: Int) -> Html {
  (a, b) = (order[row], order[column])
  pair = found.matrix.pair(a, b)
  (x, y, size) = (column * frame.cell, row * frame.cell, frame.cell)
  tip: Html = "<title>{found.names[a]} × {found.names[b]}: {describe(pair)}</title>"
  :known(r) = pair.score
    else return "<rect x='{x}' y='{y}' width='{size}' height='{size}' fill='url(#unknown)'>{tip}</rect>\n"

  square: Html =
    "<rect x='{x}' y='{y}' width='{size}' height='{size}' fill='{palette.shade(r)}'>{tip}</rect>\n"
  if not frame.has_room_for_numbers() { return square }
  (across, down) = (frame.middle(column), frame.middle(row))
  "{square}<text x='{across}' y='{down}' dy='.35em' fill='{palette.ink_on(r)}' pointer-events='none'>{score_text.for_picture(r)}</text>\n"
}

pub fn cells(found: Analysis, frame: Frame) -> Html {
  order = found.tree.columns()
  rows = List.filled_by(order.size, row => {
    Html.join(List.filled_by(order.size, column => cell(found, frame, order, row, column)))
  })

  "<g id='cells' font-size='10' text-anchor='middle' shape-rendering='crispEdges'>\n{rows}</g>\n"
}

// Each outline has a white edge, so that it shows on dark cells too.
pub fn outlines(groups: [Group], frame: Frame) -> Html {
  squares: List<Html> = groups.map(group => outline(group, frame))
  """
    <g id="halos" fill="none" stroke="#fff" stroke-width="4">
    {squares}</g>
    <g id="blocks" fill="none" stroke="#111" stroke-width="2">
    {squares}</g>

    """
}

fn outline(group: Group, frame: Frame) -> Html {
  (corner, size) = (group.start * frame.cell, (group.end - group.start) * frame.cell)
  "<rect x='{corner}' y='{corner}' width='{size}' height='{size}'/>\n"
}

// Frames these squares in yellow, which no score or group has, with a dark edge for pale cells. The
// frames lie on the cells' borders, clear of their numbers, and let the pointer through.
pub fn marks(id: Str, squares: [Html]) -> Html {
  """
    <g fill="none" pointer-events="none">
    <g id="{id}-edges" stroke="#111" stroke-width="4">
    {squares}</g>
    <g id="{id}" stroke="#ffe000" stroke-width="2.4">
    {squares}</g>
    </g>

    """
}

// Marks the cell where each dropped column's row meets its stand-in.
pub fn stand_ins(found: Analysis, frame: Frame) -> Html {
  fates = found.fates else return ""
  order = found.tree.columns()
  var squares = List<Html>()
  for row, column in order {
    :drop(stand_in) = fates[column] else continue
    place = order.find(stand_in) else panic("each column is in the order")
    (x, y, size) = (place * frame.cell, row * frame.cell, frame.cell)
    squares.push("<rect x='{x}' y='{y}' width='{size}' height='{size}'/>\n")
  }

  marks("stand-ins", squares)
}

const band_offset = 5
const band_width = 17

// How far the names are from the matrix.
pub const name_offset = band_offset + band_width + 5

// A numbered band beside a group's rows, and another below its columns.
pub fn bands(group: Group, frame: Frame) -> Html {
  (start, length) = (group.start * frame.cell + 1, (group.end - group.start) * frame.cell - 2)
  (edge, color) = (frame.side + band_offset, palette.of_group(group.number))
  (along, across) = (F64(start) + F64(length) / 2.0, F64(edge) + F64(band_width) / 2.0)
  """
    <g font-size="10" font-weight="bold" text-anchor="middle" fill="#fff">
    <rect x="{edge}" y="{start}" width="{band_width}" height="{length}" rx="3" fill="{color}"/>
    <rect x="{start}" y="{edge}" width="{length}" height="{band_width}" rx="3" fill="{color}"/>
    <text x="{across}" y="{along}" dy=".35em">{group.number}</text>
    <text x="{along}" y="{across}" dy=".35em">{group.number}</text>
    </g>

    """
}

fn label(name: Str, x: Int, y: F64, color: Color, is_bold: Bool) -> Html {
  if is_bold {
    "<text x='{x}' y='{y}' dy='.35em' fill='{color}' font-weight='bold'>{name}</text>\n"
  } else {
    "<text x='{x}' y='{y}' dy='.35em' fill='{color}'>{name}</text>\n"
  }
}

pub fn names(found: Analysis, groups: [Group], frame: Frame) -> Html {
  var rows = List<Html>(), columns = List<Html>()
  edge = frame.side + name_offset
  for place, column in found.tree.columns() {
    (name, middle) = (found.names[column], frame.middle(place))
    color = palette.of_group(group_at(groups, place)?.number)
    is_kept = found.fate(column) is some(:keep)
    rows.push(label(name, edge, middle, color, is_bold: is_kept))
    columns.push(label(name, -edge, middle, color, is_bold: is_kept))
  }

  """
    <g id="row-names" font-size="{frame.font}">
    {rows}</g>
    <g id="column-names" font-size="{frame.font}" text-anchor="end" transform="rotate(-90)">
    {columns}</g>

    """
}
