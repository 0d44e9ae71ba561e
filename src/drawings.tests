// Tables and their pictures, for the tests of the picture's parts.
import random
import ./analysis { Analysis, Cut, Recipe }
import ./correlation { Method }
import ./dataset
import ./distance { Likeness }
import ./picture
import ./samples { Tenths }
import ./viewer { Page, Shape }

// What was found in a table, and what a viewer sees of it.
pub data Drawing { found: Analysis, page: Page }

pub fn draw(csv: Str, recipe: Recipe = Recipe { min_rows: 3 }) -> Drawing {
  found = analysis.analyze(dataset.parse(csv), recipe)
  Drawing { found, page: Page(picture.svg(found)) }
}

pub fn Drawing.row_names(self) -> List<Shape> { @page.all("row-names", "text") }
pub fn Drawing.column_names(self) -> List<Shape> { @page.all("column-names", "text") }

// The table's column that this label names.
pub fn Drawing.column_of(self, label: Shape) -> Size {
  @found.names.find(label.text) else panic("{label.text} isn't a column's name")
}

// The columns that are named beside a shape, from the top down.
pub fn Drawing.named_beside(self, shape: Shape) -> List<Size> {
  area = shape.area()
  labels = @row_names().filter(label => area.top < label.anchor().y < area.bottom)
  labels.sorted_by(label => label.anchor().y).map(label => @column_of(label))
}

// The columns that are named below a shape, from left to right.
pub fn Drawing.named_below(self, shape: Shape) -> List<Size> {
  area = shape.area()
  labels = @column_names().filter(label => area.left < label.anchor().x < area.right)
  labels.sorted_by(label => label.anchor().x).map(label => @column_of(label))
}

// A small table and its options. There are few values, so that gaps, ties and flat columns are
// common.
pub type Value = Int where 0 <= it <= 3
pub type Width = Int where 1 <= it <= 6

pub data Sheet {
  width: Width,
  rows: [[Value?; 6]; 7],
  method: Method,
  likeness: Likeness,
  cut: Tenths?,
}

pub fn Sheet.names(self) -> List<Text> { List.filled_by(@width, at => "c{at}") }

pub fn Sheet.csv(self) -> Text {
  lines = @rows.map(row => row[..@width].map(cell => cell.map(n => "{n}") else "NA").join(","))
  @names().join(",") + "\n" + lines.join("\n")
}

pub fn Sheet.recipe(self) -> Recipe {
  cut: Cut = if @cut is some(tenths) { :at(F64(tenths) / 10.0) } else { :automatic }
  Recipe { method: @method, likeness: @likeness, min_rows: 3, cut }
}

pub fn Sheet.draw(self) -> Drawing { draw(@csv(), @recipe()) }

// A table whose columns follow five stories, with some noise and gaps. The last one is flat.
pub fn wide_table(width: Int) -> Text {
  var rng = random.new(1), lines: List<Text> = [List.filled_by(width, at => "m{at}").join(",")]
  for _ in 0..12 {
    stories = List.filled_by(5, _ => rng.below(100))
    cells = List.filled_by(width - 1, at => {
      value = stories[at % 5] * (if at % 3 == 0 { -1 } else { 1 }) + rng.below(30)
      if rng.below(10) == 0 { "NA" } else { "{value}" }
    })

    lines.push(cells.join(",") + ",7")
  }

  lines.join("\n")
}

// The widest picture that shows its scores, the first that doesn't, and one with the smallest
// cells.
pub fn each_wide_drawing() -> Drawing { draw(wide_table(each(30, 31, 80))) }
