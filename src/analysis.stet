// Takes a table through each step: scores, clusters, flips, the cut and any thinning.
part proofs/groups

import ./correlation { Correlation, Matrix, Method, MinRows }
import ./cutting { Run }
import ./dataset { Dataset }
import ./distance { Distance, Likeness }
import ./linkage
import ./ordering
import ./thinning { Fate, Threshold }
import ./tree { Tree }

pub type Cut = automatic | groups(Int) | at(Correlation)

pub data Recipe {
  method: Method = :pearson,
  likeness: Likeness = :strength,
  min_rows: MinRows = 5,
  cut: Cut = :automatic,
  thin: Threshold? = none,
  keep: List<Text> = [],  // The names of the columns that thinning keeps first, in turn.
}

// The command's options take their defaults from this.
pub const default_recipe = Recipe {}

pub data NoColumnToKeep { name: Text }

// Everything that's shown comes from the one order of the tree's leaves.
pub type Analysis {
  pub readonly recipe: Recipe,
  pub readonly names: List<Text>,
  pub readonly row_count: Size,
  pub readonly matrix: Matrix,
  pub readonly tree: Tree,
  pub readonly level: Distance,
  pub readonly runs: List<Run>,
  pub readonly fates: List<Fate>?,  // One for each column, if the recipe thins them.
}
  claim every column: Size {
    @tree.columns().count_of(column) == if column < @names.size { 1 } else { 0 }
  }
  claim @runs.flat_map(run => run) == @tree.columns()

  // The runs are this tree's clusters at this level.
  claim cutting.is_cut(@runs, @tree, @level)
  claim @matrix.size() == @names.size
  claim if @fates is some(fates) {
    fates.size == @names.size and every fate in fates {
      if fate is :drop(stand_in) { stand_in < @names.size }
    }
  }

pub fn analyze(dataset: Dataset, recipe: Recipe) -> Analysis {
  claim if succeeds { result.names == dataset.columns.map(column => column.name) }
  claim if succeeds {
    identical(result.recipe, recipe) and result.row_count == dataset.row_count
  }

  claim if succeeds { result.matrix.is_of(dataset, recipe.method, recipe.min_rows) }

  // The tree has the clusters and heights that these scores gave, however it was flipped.
  claim if succeeds {
    ordering.is_flip_of(
      result.tree,
      linkage.cluster(distance.of_matrix(result.matrix, recipe.likeness)),
    )
  }

  // The cut is the one that was asked for.
  claim if succeeds and recipe.cut is :at(r) { result.level == recipe.likeness.distance(r) }
  claim if succeeds and recipe.cut is :groups(count) {
    result.runs.count(run => run.size > 1) >= count
  }

  claim if succeeds and recipe.cut is :automatic {
    result.level
      == cutting.pick_level(result.tree, distance.of_matrix(result.matrix, recipe.likeness))
  }

  // Any thinning is of these scores.
  claim if succeeds { (result.fates is none) == (recipe.thin is none) }
  claim if succeeds and recipe.thin is some(threshold) and result.fates is some(fates) {
    thinning.has_stand_ins(fates, result.matrix, recipe.likeness, threshold)
      and thinning.keeps_no_twins(fates, result.matrix, recipe.likeness, threshold)
  }

  // No column that the user named is dropped.
  claim if succeeds and result.fates is some(fates) {
    every name in recipe.keep {
      result.names.find(name) is some(column) and fates[column] is :keep
    }
  }

  // Only a number of groups, or a column to keep, can be out of reach.
  claim if fails cutting.TooFewGroups { .. } { recipe.cut is :groups(_) }
  claim if fails { recipe.cut is :groups(_) or not recipe.keep.is_empty() }

  names = dataset.columns.map(column => column.name)
  named: List<Size> = recipe.keep.map(name => names.find(name) else fail NoColumnToKeep { name })
  matrix = Matrix(dataset, recipe.method, recipe.min_rows)
  fates = recipe.thin.map(threshold => thinning.thin(matrix, recipe.likeness, threshold, named))
  distances = distance.of_matrix(matrix, recipe.likeness)
  tree = ordering.flip_branches(linkage.cluster(distances), distances)
  level = match recipe.cut {
    :automatic => cutting.pick_level(tree, distances)
    :groups(count) => cutting.level_for_groups(tree, count)
    :at(r) => recipe.likeness.distance(r)
  }

  runs = cutting.cut(tree, level)
  Analysis { recipe, names, row_count: dataset.row_count, matrix, tree, level, runs, fates }
}

// Whether a column is kept or dropped, or none if no thinning was asked for.
pub fn Analysis.fate(self, column: Size) -> Fate? { @fates.map(fates => fates[column]) }

// The columns that have a stand-in, in the table's order.
pub fn Analysis.dropped(self) -> List<Size> {
  List<Size>.filled_by(@names.size, at => at).filter(column => @fate(column) is some(:drop(_)))
}

// A cluster of two or more columns. It covers the places from `start` up to `end` in the order.
pub data Group { number: Int, start: Int, end: Int }

spec fn Group.covers(self, place: Int) -> Bool { @start <= place < @end }

// The columns in the places that a group covers.
spec fn Group.members(self, order: [Size]) -> [Size] {
  if 0 <= @start <= @end <= order.size { order[@start..@end] } else { [] }
}

// Whether the groups are numbered from 1 down the order, and none overlaps another.
spec fn are_in_turn(groups: [Group]) -> Bool {
  every at, group in groups {
    group.number == at + 1 and every earlier in groups[..at] { earlier.end <= group.start }
  }
}

pub fn Analysis.groups(self) -> List<Group> {
  spec order = @tree.columns()
  claim result.map(group => group.members(order)) == @runs.filter(run => run.size > 1)
  claim are_in_turn(result)

  // No outline takes in a stranger, or leaves out a column that the tree joins to its own.
  claim every p, a in order {
    every q, b in order {
      if p != q {
        result.any(group => group.covers(p) and group.covers(q))
          == cutting.are_joined(@tree, @level, a, b)
      }
    }
  } by {
    groups_are_clusters(result, @runs, order, p, q)
  }

  var groups = List<Group>(), start = 0
  for at, run in @runs {
    invariant start == @runs[..at].flat_map(each => each).size

    // The groups so far are the runs so far, less the columns that are alone.
    invariant groups.map(group => group.members(order)) == @runs[..at].filter(each => each.size > 1)
    invariant are_in_turn(groups) and every group in groups { group.end <= start }

    end = start + run.size
    prove end <= order.size and order[start..end] == run
    if cutting.is_group(run) { groups.push(Group { number: groups.size + 1, start, end }) }
    start = end
  }

  groups
}

pub fn group_at(groups: [Group], place: Int) -> Group? {
  claim if result is some(group) { groups.has(group) and group.covers(place) }
  claim if result is none { not groups.any(group => group.covers(place)) }

  groups.first_where(group => group.start <= place < group.end)
}
