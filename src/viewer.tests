// Reads an SVG as a viewer would, for the tests of the picture. Places are given on the page, after
// every transform. It knows just what the picture uses and panics at the rest, so that nothing can
// move or hide a shape without the tests seeing it.

pub data Point { x: F64, y: F64 }
pub data Area { left: F64, top: F64, right: F64, bottom: F64 }

fn Area.between(a: Point, b: Point) -> Area {
  Area { left: min(a.x, b.x), top: min(a.y, b.y), right: max(a.x, b.x), bottom: max(a.y, b.y) }
}

fn Area.around(points: [Point]) -> Area {
  (xs, ys) =
    (points.map(point => point.x).sorted_by(x => x), points.map(point => point.y).sorted_by(y => y))
  Area { left: xs[0], top: ys[0], right: xs[xs.size - 1], bottom: ys[ys.size - 1] }
}

pub fn Area.holds(self, inner: Area) -> Bool {
  @left <= inner.left and inner.right <= @right and @top <= inner.top and inner.bottom <= @bottom
}

// The area with this much added on each side, or taken off if it's negative.
pub fn Area.grown(self, extra: F64) -> Area {
  Area { left: @left - extra, top: @top - extra, right: @right + extra, bottom: @bottom + extra }
}

pub fn Area.overlaps(self, other: Area) -> Bool {
  @left < other.right and other.left < @right and @top < other.bottom and other.top < @bottom
}

// Where one transform puts a point.
type Move = shift(Point) | turn_left | turn_right

fn Move.apply(self, point: Point) -> Point {
  match self {
    :shift(offset) => Point { x: point.x + offset.x, y: point.y + offset.y }
    :turn_left => Point { x: point.y, y: -point.x }
    :turn_right => Point { x: -point.y, y: point.x }
  }
}

fn parse_move(transform: Str) -> Move {
  match transform.split_in(ascii_set("( )")).filter(word => word != "") {
    ["translate", x, y] => :shift(Point { x: to_number(x), y: to_number(y) })
    ["rotate", "-90"] => :turn_left
    ["rotate", "90"] => :turn_right
    else => panic("the viewer doesn't know {transform}")
  }
}

// Reads a number, with either kind of minus sign.
pub fn to_number(text: Str) -> F64 {
  text.replace("−", "-").to_float() else panic("{text} isn't a number")
}

pub data Shape {
  tag: Text = "",
  part: Text = "",                      // The nearest id, on this shape or around it.
  attributes: Map<Text, Text> = Map(),  // With those that it inherits.
  moves: List<Move> = [],               // From the innermost to the outermost.
  text: Text = "",
  tooltip: Text = "",
}

pub fn Shape.get(self, name: Str) -> Text { @attributes.get(name) else "" }

pub fn Shape.number(self, name: Str) -> F64 {
  if @attributes.get(name) is some(value) { to_number(value) } else { 0.0 }
}

fn Shape.on_page(self, x: F64, y: F64) -> Point {
  var point = Point { x, y }
  for move in @moves { point = move.apply(point) }
  point
}

// The point that a text is placed by.
pub fn Shape.anchor(self) -> Point { @on_page(@number("x"), @number("y")) }

// The corners of a path, in the order that they're drawn.
pub fn Shape.route(self) -> List<Point> {
  steps = @get("d")
  ["M", x1, y1, "H", x, "V", y2, "H", x2] = steps.words().list() else panic("it's a bracket")
  corners: List<(Str, Str)> = [(x1, y1), (x, y1), (x, y2), (x2, y2)]
  corners.map(corner => @on_page(to_number(corner.0), to_number(corner.1)))
}

// The widths of Helvetica's characters from the space to the tilde, in thousandths of its size.
const helvetica = [
  278, 278, 355, 556, 556, 889, 667, 191, 333, 333, 389, 584, 278, 333, 278, 278,
  556, 556, 556, 556, 556, 556, 556, 556, 556, 556, 278, 278, 584, 584, 584, 556,
  1015, 667, 667, 722, 722, 667, 611, 778, 722, 278, 500, 667, 556, 833, 722, 778,
  667, 778, 722, 667, 611, 722, 667, 944, 667, 667, 611, 278, 278, 278, 469, 556,
  333, 556, 556, 500, 556, 556, 278, 556, 556, 222, 222, 500, 222, 833, 556, 556,
  556, 556, 333, 500, 278, 556, 500, 722, 500, 500, 500, 334, 260, 334, 584,
]

// Any other character is taken to be square, as a Chinese one is.
fn char_width(c: Char) -> Int {
  if c == '−' { 584 } else { helvetica.get(Int(c) - 32) else 1000 }
}

// A text is measured by its font's real widths, and not by the picture's guess at them.
fn Shape.text_area(self) -> Area {
  size = to_number(@get("font-size"))
  weight = if @get("font-weight") == "bold" { 1.1 } else { 1.0 }
  width = F64(@text.char_list().sum(c => char_width(c))) / 1000.0 * size * weight
  start = @number("x") - match @get("text-anchor") {
    "end" => width
    "middle" => width / 2.0
    else => 0.0
  }

  drop = if @get("dy").strip_suffix("em") is some(ems) {
    to_number(ems) * size
  } else {
    @number("dy")
  }

  baseline = @number("y") + drop
  Area.between(
    @on_page(start, baseline - 0.72 * size),
    @on_page(start + width, baseline + 0.21 * size),
  )
}

// What the shape covers.
pub fn Shape.area(self) -> Area {
  (x, y) = (@number("x"), @number("y"))
  match @tag {
    "rect" => Area.between(@on_page(x, y), @on_page(x + @number("width"), y + @number("height")))
    "line" =>
      Area.between(@on_page(@number("x1"), @number("y1")), @on_page(@number("x2"), @number("y2")))
    "path" => Area.around(@route())
    "text" => @text_area()
    else => panic("a {@tag} has no area")
  }
}

const inherited = Set<Text>.of([
  "fill", "stroke", "stroke-width", "font-size", "font-weight", "text-anchor", "pointer-events",
])

const not_inherited = Set<Text>.of([
  "id", "transform", "x", "y", "dy", "width", "height", "rx", "x1", "x2", "y1", "y2", "d",
  "stroke-dasharray", "offset", "stop-color", "patternUnits", "patternTransform",
  "xmlns", "viewBox", "font-family", "shape-rendering",
])

// Makes the shape that an opening tag such as `rect x="1"` describes, inside this one.
fn Shape.child(self, opening: Str) -> Shape {
  (tag, settings) = opening.cut(' ')
  var shape = Shape { tag, part: @part, attributes: @attributes, moves: @moves }
  shape.attributes.retain((name, _) => inherited.has(name))
  var rest: Str = (settings else "").trim()
  while not rest.is_empty() {
    (name, some(quoted)) = rest.cut('=') else panic("{rest} has no value")
    (value, some(after)) = quoted[1..].cut_text(quoted[..1]) else panic("a quote isn't closed")
    if not (inherited.has(name) or not_inherited.has(name)) {
      panic("the viewer doesn't know {name}")
    }

    if name == "id" { shape.part = value }
    if name == "transform" { shape.moves.insert(0, parse_move(value)) }
    shape.attributes[name] = value
    rest = after.trim()
  }

  shape
}

fn unescape(text: Str) -> Text {
  text.replace("&lt;", "<").replace("&gt;", ">").replace("&amp;", "&")
}

// Every element, in the order of painting.
pub data Page { shapes: List<Shape> }

pub fn Page.new(svg: Str) -> Page {
  var shapes = List<Shape>(), open = List<Size>()
  for piece in svg[1..].split('<') {
    (markup, some(text)) = piece.cut('>') else panic("a tag isn't closed")
    if markup.strip_prefix("/") is some(tag) {
      if not (open.pop() is some(at) and shapes[at].tag == tag) { panic("{tag} isn't open") }
      continue
    }

    opening = markup.trim_suffix("/")
    var shape = if open.last() is some(at) {
      shapes[at].child(opening)
    } else {
      Shape {}.child(opening)
    }

    shape.text = unescape(text)
    if shape.tag == "title" and open.last() is some(at) { shapes[at].tooltip = shape.text }
    if opening == markup { open.push(shapes.size) }
    shapes.push(shape)
  }

  if not open.is_empty() { panic("an element isn't closed") }
  Page { shapes }
}

// The shapes with this tag in the part with this id.
pub fn Page.all(self, part: Str, tag: Str) -> List<Shape> {
  @shapes.filter(shape => shape.part == part and shape.tag == tag)
}

// The shapes that put ink on the page by themselves, and not as part of a pattern.
pub fn Page.painted(self) -> List<Shape> {
  patterns = @shapes.filter(shape => shape.tag == "pattern").map(shape => shape.part)
  @shapes.filter(
    shape => shape.tag is "rect" | "line" | "path" | "text" and not patterns.has(shape.part)
  )
}

// The pattern or gradient that fills a shape, followed by what's in it.
pub fn Page.paint_of(self, shape: Shape) -> List<Shape> {
  @shapes.filter(each => shape.get("fill") == "url(#{each.part})")
}

// The only one of these.
pub fn only(shapes: [Shape]) -> Shape {
  [shape] = shapes else panic("there are {shapes.size} such shapes, and not one")
  shape
}

test "a shape is placed by the transforms around it, from the inside out" {
  page = Page(
    `<g id="a" fill="red" transform="translate(10 20)"><g transform='rotate(-90)'>`
      + `<rect x="1" y="2" width="3" height="4"><title>a &amp; b</title></rect></g></g>`
  )
  rect = only(page.all("a", "rect"))
  expect rect.area() == Area { left: 12.0, top: 16.0, right: 16.0, bottom: 19.0 }
  expect rect.get("fill") == "red" and rect.tooltip == "a & b"
}
