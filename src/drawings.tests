// Tables and their pictures, for the tests of the picture's parts.
import random
import ./analysis { Analysis, Cut, Recipe }
import ./correlation { Method }
import ./dataset
import ./distance { Likeness }
import ./picture
import ./samples { Tenths }
import ./viewer { Page, Shape }

// What was found in a table, its picture's text, and what a viewer sees of that.
pub data Drawing { found: Analysis, svg: Text, page: Page }

pub fn draw(csv: Str, recipe: Recipe = Recipe { min_rows: 3 }) -> Drawing {
  found = analysis.analyze(dataset.parse(csv), recipe)
  svg = picture.svg(found)
  Drawing { found, svg, page: Page(svg) }
}

pub fn Drawing.row_names(self) -> List<Shape> { @page.all("row-names", "text") }
pub fn Drawing.column_names(self) -> List<Shape> { @page.all("column-names", "text") }

// The table's column that this label names.
pub fn Drawing.column_of(self, label: Shape) -> Size {
  @found.names.find(label.text) else panic("{label.text} isn't a column's name")
}

// The columns that are named beside a shape, from the top down.
pub fn Drawing.named_beside(self, shape: Shape) -> List<Size> {
  area = shape.area()
  labels = @row_names().filter(label => area.top < label.anchor().y < area.bottom)
  labels.sorted_by(label => label.anchor().y).map(label => @column_of(label))
}

// The columns that are named below a shape, from left to right.
pub fn Drawing.named_below(self, shape: Shape) -> List<Size> {
  area = shape.area()
  labels = @column_names().filter(label => area.left < label.anchor().x < area.right)
  labels.sorted_by(label => label.anchor().x).map(label => @column_of(label))
}

// A small table and its options. There are few values, so that gaps, ties and flat columns are
// common.
pub type Value = Int where 0 <= it <= 3
pub type Width = Int where 1 <= it <= 6

pub data Sheet {
  width: Width,
  rows: [[Value?; 6]; 7],
  method: Method,
  likeness: Likeness,
  cut: Tenths?,
}

pub fn Sheet.names(self) -> List<Text> { List.filled_by(@width, at => "c{at}") }

pub fn Sheet.csv(self) -> Text {
  lines = @rows.map(row => row[..@width].map(cell => cell.map(n => "{n}") else "NA").join(","))
  @names().join(",") + "\n" + lines.join("\n")
}

pub fn Sheet.recipe(self) -> Recipe {
  cut: Cut = if @cut is some(tenths) { :at(F64(tenths) / 10.0) } else { :automatic }
  Recipe { method: @method, likeness: @likeness, min_rows: 3, cut }
}

// The command's options for the same scoring. The last column is never skipped, so that there's
// something to show.
pub fn Sheet.options(self, is_skipped: [Bool; 5] = [false; 5]) -> Text {
  var options = "--min-rows 3 --method {@method.name}"
  if @likeness is :signed { options.add(" --signed") }
  for at, name in @names()[..@width - 1] {
    if is_skipped[at] { options.add(" --skip {name}") }
  }

  options
}

pub fn Sheet.draw(self) -> Drawing { draw(@csv(), @recipe()) }

// A table whose columns follow five stories, with some noise and gaps. The last one is flat.
pub fn wide_table(width: Int) -> Text {
  var rng = random.new(1), lines: List<Text> = [List.filled_by(width, at => "m{at}").join(",")]
  for _ in 0..12 {
    stories = List.filled_by(5, _ => rng.below(100))
    cells = List.filled_by(width - 1, at => {
      value = stories[at % 5] * (if at % 3 == 0 { -1 } else { 1 }) + rng.below(30)
      if rng.below(10) == 0 { "NA" } else { "{value}" }
    })

    lines.push(cells.join(",") + ",7")
  }

  lines.join("\n")
}

// The widest picture that shows its scores, the first that doesn't, and one with the smallest
// cells.
pub fn each_wide_drawing() -> Drawing { draw(wide_table(each(30, 31, 80))) }

// A picture as an earlier release saved it. Users still have such files, so never bring it up to
// date.
pub const saved_picture = """
  <svg xmlns="http://www.w3.org/2000/svg" width="538" height="244" viewBox="0 0 538 244"
   font-family="Helvetica, Arial, sans-serif" fill="#222">
  <title>Last week</title>
  <defs><pattern id="unknown" width="4" height="4" patternUnits="userSpaceOnUse" patternTransform="rotate(45)">
  <rect width="4" height="4" fill="#e2e2e2"/><rect width="1.2" height="4" fill="#969696"/></pattern></defs>
  <rect width="538" height="244" fill="#fff"/>
  <g transform="translate(24 24)">
  <text y="16" font-size="20" font-weight="bold">Last week</text>
  <text y="37" font-size="12" fill="#555">1 column, 5 rows, 0 groups. Pearson correlation (r), clustered by |r|.</text>
  <g id="key" font-size="10" fill="#555" transform="translate(0 52)">
  <linearGradient id="scale"><stop offset='0%' stop-color='#053061'/><stop offset='10%' stop-color='#2166ac'/><stop offset='20%' stop-color='#4393c3'/><stop offset='30%' stop-color='#92c5de'/><stop offset='40%' stop-color='#d1e5f0'/><stop offset='50%' stop-color='#f7f7f7'/><stop offset='60%' stop-color='#fddbc7'/><stop offset='70%' stop-color='#f4a582'/><stop offset='80%' stop-color='#d6604d'/><stop offset='90%' stop-color='#b2182b'/><stop offset='100%' stop-color='#67001f'/></linearGradient>
  <rect width="200" height="12" fill="url(#scale)"/>
  <text y="25">−1 opposite</text>
  <text x="100" y="25" text-anchor="middle">0</text>
  <text x="200" y="25" text-anchor="end">together 1</text>
  <rect x="224" width="12" height="12" fill="url(#unknown)"/>
  <text x="242" y="10">unknown: under 5 shared rows, or no variation</text>
  </g>
  </g>
  <g transform="translate(226 136)">
  <g id="axis" font-size="10" text-anchor="middle" fill="#555">
  <line x1="-6" x2="-6" y1="0" y2="48" stroke="#eee"/>
  <line x1="-6" x2="-6" y1="48" y2="52" stroke="#999"/>
  <text x="-6" y="64">1</text>
  <line x1="-51" x2="-51" y1="0" y2="48" stroke="#eee"/>
  <line x1="-51" x2="-51" y1="48" y2="52" stroke="#999"/>
  <text x="-51" y="64">0.75</text>
  <line x1="-96" x2="-96" y1="0" y2="48" stroke="#eee"/>
  <line x1="-96" x2="-96" y1="48" y2="52" stroke="#999"/>
  <text x="-96" y="64">0.5</text>
  <line x1="-141" x2="-141" y1="0" y2="48" stroke="#eee"/>
  <line x1="-141" x2="-141" y1="48" y2="52" stroke="#999"/>
  <text x="-141" y="64">0.25</text>
  <line x1="-186" x2="-186" y1="0" y2="48" stroke="#eee"/>
  <line x1="-186" x2="-186" y1="48" y2="52" stroke="#999"/>
  <text x="-186" y="64">0</text>
  <line x1="-186" x2="-6" y1="48" y2="48" stroke="#999"/>
  <text x="-96" y="80" font-size="11">mean |r| between branches</text>
  </g>
  <g id="cut" font-size="10" text-anchor="middle" fill="#555">
  <line x1="-96" x2="-96" y1="-4" y2="48" stroke="#555" stroke-dasharray="5 4"/>
  <text x="-96" y="-8">cut at 0.50</text>
  </g>

  <g id="tree" fill="none" stroke-width="1.4">
  </g>
  <g id='cells' font-size='10' text-anchor='middle' shape-rendering='crispEdges'>
  <rect x='0' y='0' width='40' height='40' fill='#67001f'><title>x × x: 1.00 from 5 shared rows</title></rect>
  <text x='20' y='20' dy='.35em' fill='#ffffff' pointer-events='none'>1.00</text>
  </g>
  <g id="halos" fill="none" stroke="#fff" stroke-width="4">
  </g>
  <g id="blocks" fill="none" stroke="#111" stroke-width="2">
  </g>
  <g id="row-names" font-size="13">
  <text x='67' y='20' dy='.35em' fill='#555555'>x</text>
  </g>
  <g id="column-names" font-size="13" text-anchor="end" transform="rotate(-90)">
  <text x='-67' y='20' dy='.35em' fill='#555555'>x</text>
  </g>
  </g>
  </svg>

  """
