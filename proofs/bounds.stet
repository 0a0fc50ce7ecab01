// How the bounds that an explanation or a contradiction cites limit any figures that add up.

part of totals

spec fn ends(parts: [Size], ranges: [Range], side: Side) -> Int {
  if side == :low { lows(parts, ranges) } else { highs(parts, ranges) }
}

spec fn all_have_end(parts: [Size], ranges: [Range], side: Side) -> Bool {
  side == :low or unbounded(parts, ranges) == 0
}

// Whether there's just one part, whose own entry gives it this end.
spec fn is_one_own_bound(tree: Tree, below: [Range], parts: [Size], side: Side) -> Bool {
  parts.size == 1
    and parts[0] < tree.nodes.size
    and parts[0] < below.size
    and tree.nodes[parts[0]].stated.end(side) == below[parts[0]].end(side)
}

// The sum of the figures for the nodes that the bounds are about.
spec fn cited_total(bounds: [Bound], figures: [i128]) -> Int {
  bounds.sum(bound => figure_at(figures, Int(bound.node)))
}

// Whether the bounds' nodes are among what makes up `total`. For upper bounds, they have to be all
// of it.
spec fn accounts_for(cited: Int, total: Int, side: Side) -> Bool {
  if side == :low { cited <= total } else { cited == total }
}

proof fn cited_total_is_limited(tree: Tree, bounds: [Bound], side: Side, figures: [i128]) {
  require tree.states_all(bounds, side), tree.allows_at(bounds, figures)
  claim side.admits(value_of(bounds), cited_total(bounds, figures))
}

// Whether a node's entry has no value in common with the sum of its children's ranges.
spec fn conflicts(node: Node, below: [Range]) -> Bool {
  (node.stated.high is some(high) and high < lows(node.children, below))
    or (unbounded(node.children, below) == 0 and highs(node.children, below) < node.stated.low)
}

proof fn cannot_all_hold(tree: Tree, total: Bound, parts: List<Bound>) {
  require tree.states_all([total], total.side), tree.states_all(parts, total.side.opposite())
  require not total.side.admits(total.value, value_of(parts)), parts.size <= list_limit
  require every figures: List<i128> {
    if tree.adds_up(figures) {
      accounts_for(
        cited_total(parts, figures),
        figure_at(figures, Int(total.node)),
        total.side.opposite(),
      )
    }
  }

  claim Contradiction { total, parts }.is_real(tree)

  prove every figures: List<i128> {
    if tree.adds_up(figures) and tree.allows_at(parts, figures) {
      not tree.allows_at([total], figures)
    }
  } by {
    cited_total_is_limited(tree, parts, total.side.opposite(), figures)
  }
}
