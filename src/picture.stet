// Puts the picture's parts together as an SVG file.
import markup
import ./analysis { Analysis }
import ./dendrogram
import ./frame { Frame, margin }
import ./heading { Heading }
import ./heat_map

pub const default_title = "Correlation heat map"

// How every picture begins, around the numbers of its size and then its title. Those that users
// have saved are known by this, so `svg` has to keep to it.
const around_size: List<Text> = [
  `<svg xmlns="http://www.w3.org/2000/svg" width="`,
  `" height="`,
  `" viewBox="0 0 `,
  " ",
  "\"\n font-family=\"Helvetica, Arial, sans-serif\" fill=\"#222\">\n<title>",
]

const after_title = "</title>\n<defs>{heat_map.hatching.xml()}</defs>"
const digits = ascii_set("0123456789")

// Whether a file is one of this program's pictures, going by how it begins.
pub fn is_own(contents: [u8]) -> Bool {
  var rest = contents
  for piece in around_size {
    after = rest.strip_prefix(piece) else return false
    rest = after[after.skip(0, digits)..]
  }

  rest[rest.find_or_end('<')..].starts_with(after_title)
}

// Whether this much of a file is all that `is_own` needs. The two tags before `after_title` are
// <svg> and <title>, and a title's own < is escaped.
pub fn is_enough_to_judge(start: [u8]) -> Bool {
  not start.starts_with("<svg ") or start.count(byte => byte == '<') > 2 + after_title.count("<")
}

pub fn svg(found: Analysis, title: Str = default_title) -> Text {
  frame = Frame(found.names, may_be_bold: found.fates is not none)
  head = Heading(title, found)
  groups = found.groups()
  names_end = frame.side + heat_map.name_offset + frame.name_width
  (left, top) = (margin + dendrogram.width, margin + head.height())
  width = max(left + names_end, margin + head.width()) + margin
  height = top + max(names_end, frame.side + dendrogram.axis_height) + margin
  parts: List<Html> = [
    dendrogram.draw(found, groups, frame),
    heat_map.cells(found, frame),
    heat_map.outlines(groups, frame),
    heat_map.stand_ins(found, frame),
    Html.join(groups.map(group => heat_map.bands(group, frame))),
    heat_map.names(found, groups, frame),
  ]

  document: Html = """
    <svg xmlns="http://www.w3.org/2000/svg" width="{width}" height="{height}" viewBox="0 0 {width} {height}"
     font-family="Helvetica, Arial, sans-serif" fill="#222">
    <title>{title}</title>
    <defs>{heat_map.hatching}</defs>
    <rect width="{width}" height="{height}" fill="#fff"/>
    <g transform="translate({margin} {margin})">
    {head.draw(found.recipe.min_rows)}</g>
    <g transform="translate({left} {top})">
    {parts}</g>
    </svg>

    """
  document.xml()
}
