// A tree of similarity. Each leaf is a column, and each fork joins two clusters.
import ./distance { Height }

pub type Tree = leaf(Size) | fork(Fork)

pub type Fork {
  pub readonly first: Tree,
  pub readonly second: Tree,
  pub readonly height: Height,
  pub readonly columns: List<Size>,
}
  // A cluster is one unbroken run: all of its first half, and then all of its second.
  claim @columns == @first.columns() + @second.columns()
  claim @columns.size >= 2

  // A fork is never lower than those inside it.
  claim @first.height() <= @height and @second.height() <= @height

// The tree's columns, in the order of its leaves.
pub fn Tree.columns(self) -> List<Size> {
  match self {
    :leaf(column) => [column]
    :fork(fork) => fork.columns
  }
}

pub fn Tree.size(self) -> Size {
  if self is :fork(fork) { fork.columns.size } else { 1 }
}

pub fn Tree.height(self) -> Height {
  if self is :fork(fork) { fork.height } else { 0 }
}

pub fn join(take first: Tree, take second: Tree, height: Height) -> Tree {
  require first.height() <= height, second.height() <= height

  claim result is :fork(fork)
    and fork.first == old first
    and fork.second == old second
    and fork.height == height

  columns = first.columns() + second.columns()
  :fork(Fork { first, second, height, columns })
}
