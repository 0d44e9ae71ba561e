// Draws the title, a summary and the key. Its origin is its own top left corner.
import markup
import ./analysis { Analysis }
import ./distance
import ./frame { bold_width, text_width }
import ./heat_map
import ./palette

const title_font = 20
const summary_font = 12
const key_width = 490

pub data Heading { title: Text, summary: Text, is_thinned: Bool }

pub fn Heading.new(title: Str, found: Analysis) -> Heading {
  columns = found.names.size.with_noun("column", "columns")
  rows = found.row_count.with_noun("row", "rows")
  groups = found.groups().size.with_noun("group", "groups")
  recipe = found.recipe
  var summary = "{columns}, {rows}, {groups}. "
    + "{recipe.method.title} correlation (r), clustered by {recipe.likeness.symbol()}."
  if (recipe.thin, found.fates) is (some(threshold), some(fates)) {
    kept = fates.count(fate => fate is :keep).with_commas()
    least = distance.similarity(recipe.likeness.distance(threshold))
    rule = "{recipe.likeness.symbol()} ≥ {least.to_fixed(6).without_trailing_zeros()}"
    summary.add(" Kept {kept} of {columns}, at {rule}.")
  }

  Heading { title, summary, is_thinned: found.fates is not none }
}

pub fn Heading.height(self) -> Int {
  if @is_thinned { 136 } else { 112 }
}

pub fn Heading.width(self) -> Int {
  max(key_width, max(bold_width(@title, title_font), text_width(@summary, summary_font)))
}

fn color_key(min_rows: Int) -> Html {
  stops: List<Html> = List.filled_by(11, step => stop(step))
  """
    <g id="key" font-size="10" fill="#555" transform="translate(0 52)">
    <linearGradient id="scale">{stops}</linearGradient>
    <rect width="200" height="12" fill="url(#scale)"/>
    <text y="25">−1 opposite</text>
    <text x="100" y="25" text-anchor="middle">0</text>
    <text x="200" y="25" text-anchor="end">together 1</text>
    <rect x="224" width="12" height="12" fill="url(#unknown)"/>
    <text x="242" y="10">unknown: under {min_rows} shared rows, or no variation</text>
    </g>

    """
}

fn stop(step: Int) -> Html {
  "<stop offset='{step * 10}%' stop-color='{palette.shade(F64(step - 5) / 5.0)}'/>"
}

fn thinning_key() -> Html {
  """
    <g id="thinning-key" font-size="10" fill="#555" transform="translate(0 88)">
    <text y="10" font-weight="bold">bold name: a kept column</text>
    {heat_map.marks("sample", ["<rect x='224' width='12' height='12'/>"])}
    <text x="242" y="10">where a dropped column's row meets its stand-in</text>
    </g>

    """
}

pub fn Heading.draw(self, min_rows: Int) -> Html {
  more: Html = if @is_thinned { thinning_key() } else { "" }
  """
    <text y="16" font-size="{title_font}" font-weight="bold">{@title}</text>
    <text y="37" font-size="{summary_font}" fill="#555">{@summary}</text>
    {color_key(min_rows)}{more}
    """
}
