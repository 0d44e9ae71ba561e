// These tests read the drawn tree against its own axis, as a viewer would.
import math
import ./analysis { Recipe }
import ./drawings { Drawing, Sheet, each_wide_drawing }
import ./viewer { Page, Point, Shape, only, to_number }

data Stroke { from: F64, to: F64, at: F64 }

// The level strokes of the drawn tree, and its upright ones.
fn strokes(page: Page) -> (List<Stroke>, List<Stroke>) {
  var arms = List<Stroke>(), bars = List<Stroke>()
  for path in page.all("tree", "path") {
    [first_foot, top, bottom, second_foot] = path.route() else panic("it's a bracket")
    arms.push(Stroke { from: top.x, to: first_foot.x, at: top.y })
    arms.push(Stroke { from: bottom.x, to: second_foot.x, at: bottom.y })
    bars.push(Stroke { from: top.y, to: bottom.y, at: top.x })
  }

  (arms, bars)
}

test "the drawn tree reaches each row, and no two strokes cross" (sheet: Sheet) {
  drawing = sheet.draw()
  (arms, bars) = strokes(drawing.page)
  expect bars.size == sheet.width - 1
  for arm in arms {
    expect arm.from <= arm.to
    expect not bars.any(bar => arm.from < bar.at < arm.to and bar.from <= arm.at <= bar.to)
  }

  leaves = drawing.page.all("cells", "rect")[0].area().left - 6.0
  for label in drawing.row_names() {
    expect sheet.width == 1 or arms.any(arm => arm.at == label.anchor().y and arm.to == leaves)
  }
}

test "the cut's line crosses one branch for each cluster" {
  page = drawings.draw("a,b,c,d,id\n1,1,5,6,x\n2,3,1,1,y\n3,3,9,9,z\n4,5,2,3,w\n").page
  x = only(page.all("cut", "line")).area().left
  expect strokes(page).0.count(arm => arm.from < x < arm.to) == 3
}

fn ticks(page: Page) -> List<Shape> {
  page.all("axis", "text").filter(label => not label.text.starts_with("mean"))
}

// The correlation that the axis gives at `x`, going by the labels at its two ends.
fn read_axis(page: Page, x: F64) -> F64 {
  [near, _, _, _, far] = ticks(page) else panic("the axis has five ticks")
  share = (x - near.anchor().x) / (far.anchor().x - near.anchor().x)
  to_number(near.text) + share * (to_number(far.text) - to_number(near.text))
}

// Places are rounded to hundredths of a pixel, and heights to millionths.
const slack = 1e-4

test "the axis is evenly marked, from 1 at the leaves to the weakest that a link can be" {
  likeness = each(Likeness.all)
  page = drawings.draw("a\n1\n", Recipe { likeness }).page
  expect page.all("axis", "text").map(label => label.text) == match likeness {
    :strength => ["1", "0.75", "0.5", "0.25", "0", "mean |r| between branches"]
    :signed => ["1", "0.5", "0", "−0.5", "−1", "mean r between branches"]
  }

  lines = page.all("axis", "line").map(line => line.area())
  for tick in ticks(page) {
    x = tick.anchor().x
    expect read_axis(page, x) == to_number(tick.text) and tick.get("text-anchor") == "middle"
    expect lines.count(line => line.left == x and line.right == x) == 2  // A mark and a grid line.
  }

  expect lines.any(
    line => read_axis(page, line.right) == 1.0 and line.left == ticks(page)[4].anchor().x
  )
}

// The loose end of a branch, and the columns that it leads to.
data End { point: Point, columns: List<Size> }
data DrawnFork { path: Shape, x: F64, first: List<Size>, second: List<Size> }

fn take_end(edit ends: List<End>, foot: Point) -> List<Size> {
  at = ends.find_where(end => end.point.x == foot.x and (end.point.y - foot.y).abs() < 0.05)
    else panic("an arm ends at a leaf, or at the middle of a bar")
  ends.remove(at).columns
}

// Follows the strokes outward from the rows, to see which columns each fork joins.
fn Drawing.forks(self) -> List<DrawnFork> {
  leaves = ticks(@page)[0].anchor().x
  var forks = List<DrawnFork>()
  var ends = @row_names().map(label => {
    End { point: Point { x: leaves, y: label.anchor().y }, columns: [@column_of(label)] }
  })

  for path in @page.all("tree", "path") {
    [first_foot, top, bottom, second_foot] = path.route() else panic("it's a bracket")
    first = take_end(edit ends, first_foot)
    second = take_end(edit ends, second_foot)
    ends.push(End {
      point: Point { x: top.x, y: (top.y + bottom.y) / 2.0 },
      columns: first + second,
    })

    forks.push(DrawnFork { path, x: top.x, first, second })
  }

  expect ends.size == 1
  forks
}

fn check_forks(drawing: Drawing) {
  found = drawing.found
  for fork in drawing.forks() {
    scores = fork.first.flat_map(a => fork.second.filter_map(b => {
      :known(r) = found.matrix.pair(a, b).score else return none
      if found.recipe.likeness is :signed { r } else { r.abs() }
    }))

    expect (fork.path.get("stroke-dasharray") != "") == scores.is_empty()
    if scores.is_empty() {
      expect fork.x < ticks(drawing.page)[4].anchor().x
    } else {
      expect (read_axis(drawing.page, fork.x) - math.sum(scores) / F64(scores.size)).abs() < slack
    }
  }
}

test "a fork is at the mean correlation between its halves, or dotted if there's none" (
  sheet: Sheet,
) {
  check_forks(sheet.draw())
}

fn check_cut(drawing: Drawing) {
  (page, found) = (drawing.page, drawing.found)
  (line, label) = (only(page.all("cut", "line")).area(), only(page.all("cut", "text")))
  x = line.left
  expect line.right == x and label.anchor().x == x
  expect drawing.row_names().all(name => line.top < name.anchor().y < line.bottom)
  expect (to_number(label.text.trim_prefix("cut at ")) - read_axis(page, x)).abs() < 0.005 + slack

  // The forks between the line and the leaves are those of the groups, and have their colors.
  groups = found.runs.filter(run => run.size > 1)
  var last_kept = ticks(page)[0].anchor().x, first_cut = ticks(page)[4].anchor().x
  for fork in drawing.forks() {
    own = groups.find_where(group => group.has(fork.first[0]) and group.has(fork.second[0]))
    if own is some(at) {
      expect fork.x >= x and fork.path.get("stroke") == "{palette.of_group(at + 1)}"
      last_kept = min(last_kept, fork.x)
    } else {
      expect fork.x <= x and ["#555555", "#999"].has(fork.path.get("stroke"))
      first_cut = max(first_cut, fork.x)
    }

    expect fork.path.get("fill") == "none"
  }

  wanted = if found.recipe.cut is :at(r) {
    r
  } else {
    read_axis(page, (last_kept + first_cut) / 2.0)
  }

  expect (read_axis(page, x) - wanted).abs() < slack
}

test "the cut is drawn where its label says, and parts the groups' forks from the rest" (
  sheet: Sheet,
) {
  check_cut(sheet.draw())
}

test "the tree of a wide table is right too" {
  drawing = each_wide_drawing()
  check_forks(drawing)
  check_cut(drawing)
}
