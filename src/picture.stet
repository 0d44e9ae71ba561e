// Puts the picture's parts together as an SVG file.
import markup
import ./analysis { Analysis }
import ./frame { Frame, margin }
import ./heat_map

pub fn svg(found: Analysis) -> Text {
  frame = Frame(found.names)
  names_end = frame.side + heat_map.name_offset + frame.name_width
  (left, top) = (margin, margin)
  (width, height) = (left + names_end + margin, top + names_end + margin)
  document: Html = """
    <svg xmlns="http://www.w3.org/2000/svg" width="{width}" height="{height}" viewBox="0 0 {width} {height}"
     font-family="Helvetica, Arial, sans-serif" fill="#222">
    <defs>{heat_map.hatching}</defs>
    <rect width="{width}" height="{height}" fill="#fff"/>
    <g transform="translate({left} {top})">
    {heat_map.cells(found, frame)}{heat_map.names(found, frame)}</g>
    </svg>

    """
  document.xml()
}
