// Why a half of the tree can still be traced once the other half's brackets are added.
part of branches

proof fn more_brackets_keep_the_way(
  arm: Arm,
  few: [Bracket],
  many: [Bracket],
  tree: Tree,
  start: Int,
) {
  require every bracket in few { many.has(bracket) }

  claim if leads_to(arm, few, tree, start) { leads_to(arm, many, tree, start) }

  if tree is :fork(fork) {
    prove every bracket in few {
      (if leads_to(bracket.first, few, fork.first, start) {
        leads_to(bracket.first, many, fork.first, start)
      })
        and if leads_to(bracket.second, few, fork.second, start + fork.first.size()) {
          leads_to(bracket.second, many, fork.second, start + fork.first.size())
        }
    } by {
      more_brackets_keep_the_way(bracket.first, few, many, fork.first, start)
      more_brackets_keep_the_way(bracket.second, few, many, fork.second, start + fork.first.size())
    }
  }
}
