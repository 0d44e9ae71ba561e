// Draws the tree to the left of the matrix, with its axis and the line of the cut.
import markup
import ./analysis { Analysis, Group, group_at }
import ./branches { Arm, Bracket, steps_per_leaf }
import ./cut_label
import ./distance { Distance, Height, Likeness, unknown_height }
import ./frame { Frame }
import ./palette
import ./score_text

const gap = 6  // Between the leaves and the matrix.
const axis_length = 180
const overhang = 16  // How far past the axis a fork of unknown height is drawn.

pub const width = gap + axis_length + overhang
pub const axis_height = 44

fn x_of(height: Height, likeness: Likeness) -> F64 {
  if height == unknown_height { return F64(-width) }
  (F64(-gap) - F64(axis_length * height) / F64(likeness.farthest())).round_to(2)
}

fn y_of(arm: Arm, frame: Frame) -> F64 { F64(arm.position * frame.cell) / F64(steps_per_leaf) }

// A bracket inside a group has its color, and one of unknown height is dotted.
fn path(bracket: Bracket, found: Analysis, groups: [Group], frame: Frame) -> Html {
  likeness = found.recipe.likeness
  route = "M {x_of(bracket.first.foot, likeness)} {y_of(bracket.first, frame)}"
    + " H {x_of(bracket.height, likeness)} V {y_of(bracket.second, frame)}"
    + " H {x_of(bracket.second.foot, likeness)}"
  if bracket.height == unknown_height {
    return "<path d='{route}' stroke='#999' stroke-dasharray='1 3'/>\n"
  }

  place = bracket.first.position / steps_per_leaf
  group = if bracket.height <= found.level { group_at(groups, place) } else { none }
  "<path d='{route}' stroke='{palette.of_group(group?.number)}'/>\n"
}

fn axis(likeness: Likeness, frame: Frame) -> Html {
  y = frame.side + 8
  ticks: List<Html> = List.filled_by(5, quarter => {
    height = likeness.farthest() * quarter / 4
    x = x_of(height, likeness)
    label = score_text.for_picture(distance.similarity(height)).without_trailing_zeros()
    tick: Html = """
      <line x1="{x}" x2="{x}" y1="0" y2="{y}" stroke="#eee"/>
      <line x1="{x}" x2="{x}" y1="{y}" y2="{y + 4}" stroke="#999"/>
      <text x="{x}" y="{y + 16}">{label}</text>

      """
    tick
  })

  """
    <g id="axis" font-size="10" text-anchor="middle" fill="#555">
    {ticks}<line x1="{-gap - axis_length}" x2="{-gap}" y1="{y}" y2="{y}" stroke="#999"/>
    <text x="{-gap - axis_length / 2}" y="{y + 32}" font-size="11">mean {likeness.symbol()} between branches</text>
    </g>

    """
}

// The line goes halfway between the forks on either side of the cut, so that it hides neither.
fn cut_height(brackets: [Bracket], found: Analysis) -> Distance {
  if found.recipe.cut is :at(_) { return found.level }
  above = brackets.map(bracket => bracket.height).filter(height => height > found.level).min()
  (found.level + min(above else unknown_height, found.recipe.likeness.farthest())) / 2
}

fn cut_line(height: Distance, found: Analysis, frame: Frame) -> Html {
  x = x_of(height, found.recipe.likeness)
  """
    <g id="cut" font-size="10" text-anchor="middle" fill="#555">
    <line x1="{x}" x2="{x}" y1="-4" y2="{frame.side + 8}" stroke="#555" stroke-dasharray="5 4"/>
    <text x="{x}" y="-8">cut at {cut_label.number(height, found)}</text>
    </g>

    """
}

pub fn draw(found: Analysis, groups: [Group], frame: Frame) -> Html {
  likeness = found.recipe.likeness
  brackets = branches.lay_out(found.tree)
  paths: List<Html> = brackets.map(bracket => path(bracket, found, groups, frame))
  """
    {axis(likeness, frame)}{cut_line(cut_height(brackets, found), found, frame)}
    <g id="tree" fill="none" stroke-width="1.4">
    {paths}</g>

    """
}
