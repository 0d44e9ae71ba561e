// Puts the picture's parts together as an SVG file.
import markup
import ./analysis { Analysis }
import ./dendrogram
import ./frame { Frame, margin }
import ./heading { Heading }
import ./heat_map
import ./opening

pub const default_title = "Correlation heat map"

pub fn svg(found: Analysis, title: Str = default_title) -> Text {
  frame = Frame(found.names, may_be_bold: found.fates is not none)
  head = Heading(title, found)
  groups = found.groups()
  names_end = frame.side + heat_map.name_offset + frame.name_width
  (left, top) = (margin + dendrogram.width, margin + head.height())
  width = max(left + names_end, margin + head.width()) + margin
  height = top + max(names_end, frame.side + dendrogram.axis_height) + margin
  parts: List<Html> = [
    dendrogram.draw(found, groups, frame),
    heat_map.cells(found, frame),
    heat_map.outlines(groups, frame),
    heat_map.stand_ins(found, frame),
    Html.join(groups.map(group => heat_map.bands(group, frame))),
    heat_map.names(found, groups, frame),
  ]

  document: Html = """
    {opening.write("{width}", "{height}", title)}
    <rect width="{width}" height="{height}" fill="#fff"/>
    <g transform="translate({margin} {margin})">
    {head.draw(found.recipe.min_rows)}</g>
    <g transform="translate({left} {top})">
    {parts}</g>
    </svg>

    """
  document.xml()
}
