// Builds figures that add up and give chosen values to some nodes, to show that entries can hold.
// Each value is put on one leaf under its node, and all other leaves are 0.

part of totals

spec fn first_leaf(tree: Tree, at: Int) -> Int {
  require 0 <= at < tree.nodes.size
  decreases tree.nodes.size - at
  claim at <= result < tree.nodes.size and tree.nodes[result].children.is_empty()

  if tree.nodes[at].children.is_empty() { at } else { first_leaf(tree, tree.nodes[at].children[0]) }
}

// Returns 1 if a value for `node` counts toward the figure of `at`, and otherwise 0.
spec fn reaches(tree: Tree, node: Int, at: Int) -> Int {
  claim 0 <= result <= 1

  if 0 <= node < tree.nodes.size { in_branch(tree, first_leaf(tree, node), at) } else { 0 }
}

proof fn reaches_itself(tree: Tree, node: Size) {
  require node < tree.nodes.size
  decreases tree.nodes.size - node
  claim reaches(tree, node, node) == 1

  children = tree.nodes[node].children
  if not children.is_empty() {
    leaf = first_leaf(tree, node)
    reaches_itself(tree, children[0])
    branch_splits(tree, leaf, node)
  }
}

spec fn poured_from(tree: Tree, share: Bound, at: Int) -> Int {
  if reaches(tree, Int(share.node), at) == 1 { share.value } else { 0 }
}

spec fn poured(tree: Tree, shares: [Bound], at: Int) -> Int {
  shares.sum(share => poured_from(tree, share, at))
}

spec fn can_be_poured(tree: Tree, shares: [Bound]) -> Bool {
  (every share in shares { Int(share.node) < tree.nodes.size and share.value >= 0 })
    and value_of(shares) <= i128.max_value()
}

spec fn witness(tree: Tree, shares: [Bound]) -> [i128] {
  require can_be_poured(tree, shares)
  claim result.size == tree.nodes.size
  claim every at in 0..result.size { result[at] == poured(tree, shares, at) }

  prove every at in 0..tree.nodes.size { 0 <= poured(tree, shares, at) <= value_of(shares) }

  range_list(0, tree.nodes.size).map(at => i128(poured(tree, shares, at)))
}

proof fn poured_adds_up(tree: Tree, shares: [Bound], at: Size) {
  require at < tree.nodes.size, not tree.nodes[at].children.is_empty()
  require every share in shares { Int(share.node) < tree.nodes.size }
  decreases shares.size
  claim poured(tree, shares, at) == tree.nodes[at].children.sum(part => poured(tree, shares, part))

  children = tree.nodes[at].children
  if shares.last() is some(last) {
    poured_adds_up(tree, shares[..shares.size - 1], at)
    branch_splits(tree, first_leaf(tree, Int(last.node)), at)
    pours_in_proportion(tree, last, children)
    pours_one_more(tree, shares, children)
  }
}

proof fn pours_in_proportion(tree: Tree, share: Bound, parts: [Size]) {
  require Int(share.node) < tree.nodes.size
  claim parts.sum(part => poured_from(tree, share, part))
    == share.value * in_branches(tree, first_leaf(tree, Int(share.node)), parts)
}

proof fn pours_one_more(tree: Tree, shares: [Bound], parts: [Size]) {
  require shares.size > 0
  claim parts.sum(part => poured(tree, shares, part))
    == parts.sum(part => poured(tree, shares[..shares.size - 1], part))
      + parts.sum(part => poured_from(tree, shares[shares.size - 1], part))
}

proof fn witness_adds_up(tree: Tree, shares: [Bound]) {
  require can_be_poured(tree, shares)
  claim tree.adds_up(witness(tree, shares))

  figures = witness(tree, shares)
  prove every at in 0..tree.nodes.size {
    if not tree.nodes[at].children.is_empty() {
      figures[at] == total_of(tree.nodes[at].children, figures)
    }
  } by {
    poured_adds_up(tree, shares, at)
  }
}

// Whether the nodes are in the branch of `top`, and none is in another's.
spec fn are_apart_under(tree: Tree, shares: [Bound], top: Int) -> Bool {
  every figures: List<i128> {
    if tree.adds_up(figures) { cited_total(shares, figures) <= figure_at(figures, top) }
  }
}

// Give 1 to a single node. As `top` then has at most 1, it has just that, and the others have none.
proof fn reaches_no_other(tree: Tree, shares: [Bound], top: Size, one: Int) {
  require can_be_poured(tree, shares), are_apart_under(tree, shares, top)
  require top < tree.nodes.size, 0 <= one < shares.size
  claim reaches(tree, Int(shares[one].node), top) == 1
  claim every other in 0..shares.size {
    reaches(tree, Int(shares[one].node), Int(shares[other].node))
      == if other == one { 1 } else { 0 }
  }

  node = Int(shares[one].node)
  unit = Bound { ..shares[one], value: 1 }
  figures = witness(tree, [unit])
  witness_adds_up(tree, [unit])
  reaches_itself(tree, node)
  prove every at in 0..tree.nodes.size { figures[at] == reaches(tree, node, at) }
  prove cited_total(shares, figures) <= figures[top]
}

proof fn witness_fits(tree: Tree, shares: [Bound], top: Size) {
  require can_be_poured(tree, shares), are_apart_under(tree, shares, top), top < tree.nodes.size
  claim tree.adds_up(witness(tree, shares)) and witness(tree, shares)[top] == value_of(shares)
  claim every share in shares { witness(tree, shares)[Int(share.node)] == share.value }

  witness_adds_up(tree, shares)

  // Every share reaches the top.
  prove every one in 0..shares.size {
    poured_from(tree, shares[one], top) == shares[one].value
  } by {
    reaches_no_other(tree, shares, top, one)
  }

  // Each node gets its own share, and no other.
  prove every at in 0..shares.size {
    poured(tree, shares, Int(shares[at].node)) == shares[at].value
  } by {
    prove every one in 0..shares.size {
      poured_from(tree, shares[one], Int(shares[at].node))
        == if one == at { shares[at].value } else { 0 }
    } by {
      reaches_no_other(tree, shares, top, one)
    }
  }
}
