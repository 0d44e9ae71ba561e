// Lays a tree out as brackets. A bracket is a bar at its fork's height, with an arm from each end
// down to the half that it holds.
import ./distance { Height }
import ./tree { Tree }

// Positions are measured along the leaves, in this many steps for each.
pub const steps_per_leaf = 1000

pub data Arm { position: Int, foot: Height }
pub data Bracket { height: Height, first: Arm, second: Arm }

spec fn pierces(arm: Arm, top: Int, bar: Bracket) -> Bool {
  bar.first.position <= arm.position <= bar.second.position and arm.foot < bar.height < top
}

// Whether an arm of `a` passes through the bar of `b`.
spec fn crosses(a: Bracket, b: Bracket) -> Bool {
  pierces(a.first, a.height, b) or pierces(a.second, a.height, b)
}

spec fn is_tangle_free(brackets: [Bracket]) -> Bool {
  every a in brackets {
    every b in brackets { not crosses(a, b) }
  }
}

spec fn is_over(tree: Tree, start: Int, position: Int) -> Bool {
  start * steps_per_leaf < position < (start + tree.size()) * steps_per_leaf
}

// Returns the brackets of a subtree whose first leaf is the one at `start`, and the arm to hold it
// by.
fn lay_out_from(tree: Tree, start: Int) -> (List<Bracket>, Arm) {
  claim result.1.foot == tree.height() and is_over(tree, start, result.1.position)
  claim result.0.size == tree.size() - 1 and is_tangle_free(result.0)
  claim every bracket in result.0 {
    bracket.height <= tree.height()
      and bracket.first.position < bracket.second.position
      and is_over(tree, start, bracket.first.position)
      and is_over(tree, start, bracket.second.position)
  }

  :fork(fork) =
    tree else return ([], Arm { position: start * steps_per_leaf + steps_per_leaf / 2, foot: 0 })

  (before, first) = lay_out_from(fork.first, start)
  (after, second) = lay_out_from(fork.second, start + fork.first.size())
  bracket = Bracket { height: fork.height, first, second }
  stem = Arm { position: (first.position + second.position) / 2, foot: fork.height }
  (before + after + [bracket], stem)
}

pub fn lay_out(tree: Tree) -> List<Bracket> {
  // There's a bracket for each fork, and no two of them cross.
  claim result.size == tree.size() - 1
  claim is_tangle_free(result)

  lay_out_from(tree, 0).0
}
