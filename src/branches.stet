// Lays a tree out as brackets. A bracket is a bar at its fork's height, with an arm from each end
// down to the half that it holds.
part proofs/tracing

import ./distance { Height }
import ./tree { Tree }

// Positions are measured along the leaves, in this many steps for each.
pub const steps_per_leaf = 1000

pub data Arm { position: Int, foot: Height }
pub data Bracket { height: Height, first: Arm, second: Arm }

spec fn pierces(arm: Arm, top: Int, bar: Bracket) -> Bool {
  bar.first.position <= arm.position <= bar.second.position and arm.foot < bar.height < top
}

// Whether an arm of `a` passes through the bar of `b`.
spec fn crosses(a: Bracket, b: Bracket) -> Bool {
  pierces(a.first, a.height, b) or pierces(a.second, a.height, b)
}

// Whether an arm of `bracket` shares a stretch with this arm, which rises to `top`.
spec fn lies_along(arm: Arm, top: Int, bracket: Bracket) -> Bool {
  any other in [bracket.first, bracket.second] {
    other.position == arm.position and max(arm.foot, other.foot) < min(top, bracket.height)
  }
}

spec fn arms_overlap(a: Bracket, b: Bracket) -> Bool {
  lies_along(a.first, a.height, b) or lies_along(a.second, a.height, b)
}

spec fn is_tangle_free(brackets: [Bracket]) -> Bool {
  every i, a in brackets {
    every j, b in brackets { not crosses(a, b) and (i == j or not arms_overlap(a, b)) }
  }
}

spec fn bars_touch(a: Bracket, b: Bracket) -> Bool {
  a.height == b.height
    and a.first.position <= b.second.position
    and b.first.position <= a.second.position
}

spec fn is_over(tree: Tree, start: Int, position: Int) -> Bool {
  start * steps_per_leaf < position < (start + tree.size()) * steps_per_leaf
}

// Whether both brackets are over one branch that's no higher than they are. Their forks are then
// tied, and read as one fork with more than two arms.
spec fn are_tied(tree: Tree, start: Int, a: Bracket, b: Bracket) -> Bool {
  if tree.height() <= a.height {
    return is_over(tree, start, a.first.position) and is_over(tree, start, b.first.position)
  }

  tree is :fork(fork)
    and (are_tied(fork.first, start, a, b)
      or are_tied(fork.second, start + fork.first.size(), a, b))
}

spec fn only_ties_touch(brackets: [Bracket], tree: Tree, start: Int) -> Bool {
  every a in brackets {
    every b in brackets {
      if bars_touch(a, b) { are_tied(tree, start, a, b) }
    }
  }
}

// Whether following `arm` down traces this tree: it ends at the middle of the leaf, or on a bar at
// the fork's height, whose own arms lead to the fork's two halves.
spec fn leads_to(arm: Arm, brackets: [Bracket], tree: Tree, start: Int) -> Bool {
  :fork(fork) =
    tree else return arm.foot == 0 and 2 * arm.position == (2 * start + 1) * steps_per_leaf

  any bracket in brackets {
    arm.foot == bracket.height == fork.height
      and bracket.first.position < arm.position < bracket.second.position
      and leads_to(bracket.first, brackets, fork.first, start)
      and leads_to(bracket.second, brackets, fork.second, start + fork.first.size())
  }
}

spec fn is_upright(bracket: Bracket) -> Bool {
  bracket.first.position < bracket.second.position
    and bracket.first.foot <= bracket.height
    and bracket.second.foot <= bracket.height
}

// Returns the brackets of a subtree whose first leaf is the one at `start`, and the arm to hold it
// by.
fn lay_out_from(tree: Tree, start: Int) -> (List<Bracket>, Arm) {
  claim result.1.foot == tree.height() and is_over(tree, start, result.1.position)
  claim result.0.size == tree.size() - 1 and is_tangle_free(result.0)
  claim only_ties_touch(result.0, tree, start)
  claim leads_to(result.1, result.0, tree, start)
  claim every bracket in result.0 {
    bracket.height <= tree.height()
      and is_upright(bracket)
      and is_over(tree, start, bracket.first.position)
      and is_over(tree, start, bracket.second.position)
  }

  :fork(fork) =
    tree else return ([], Arm { position: start * steps_per_leaf + steps_per_leaf / 2, foot: 0 })

  (before, first) = lay_out_from(fork.first, start)
  (after, second) = lay_out_from(fork.second, start + fork.first.size())
  bracket = Bracket { height: fork.height, first, second }
  stem = Arm { position: (first.position + second.position) / 2, foot: fork.height }
  spec all = before + after + [bracket]
  proof more_brackets_keep_the_way(first, before, all, fork.first, start)
  proof more_brackets_keep_the_way(second, after, all, fork.second, start + fork.first.size())
  (before + after + [bracket], stem)
}

pub fn lay_out(tree: Tree) -> List<Bracket> {
  // The brackets trace the tree, from its top fork down to each leaf, with none to spare.
  claim any stem: Arm { leads_to(stem, result, tree, 0) }
  claim result.size == tree.size() - 1 and every bracket in result { is_upright(bracket) }

  // No arm passes through a bar or lies along another arm, and bars touch only if they're tied.
  claim is_tangle_free(result)
  claim only_ties_touch(result, tree, 0)

  lay_out_from(tree, 0).0
}
