// What the two passes work out at each node, and why that never rules out a consistent filling.

part of totals

spec fn is_passed_up(node: Node, below: [Range], found: Range) -> Bool {
  if node.children.is_empty() { return found == node.stated }
  most = highs(node.children, below)
  found.low == max(node.stated.low, lows(node.children, below))
    and if unbounded(node.children, below) > 0 {
      found.high == node.stated.high
    } else {
      found.high is some(high) and high == min(node.stated.high else most, most)
    }
}

// Whether `below` is complete for the nodes from `start` on.
spec fn is_passed_up_from(nodes: [Node], below: [Range], start: Int) -> Bool {
  below.size == nodes.size and every at in 0..nodes.size {
    if at >= start { is_passed_up(nodes[at], below, below[at]) }
  }
}

// Giving one node its range can only spoil `below` for its parent.
proof fn one_range_changes(tree: Tree, below: [Range], at: Size, range: Range) {
  require at < tree.nodes.size,
    below.size == tree.nodes.size,
    is_passed_up(tree.nodes[at], below, range)

  spec after = below.with_item_at(at, range)

  claim every other in 0..below.size {
    if other == at
        or (tree.nodes[at].parent != other
          and is_passed_up(tree.nodes[other], below, below[other])) {
      is_passed_up(tree.nodes[other], after, after[other])
    }
  } by {
    same_ranges(tree.nodes[other].children, below, after)
  }
}

spec fn are_sibling_sums(nodes: [Node], below: [Range], siblings: [Range]) -> Bool {
  require is_linked(nodes)

  siblings.size == nodes.size and every at in 0..nodes.size {
    if nodes[at].parent is some(parent) {
      is_sum(siblings[at], all_but(nodes[parent].children, at), below)
    }
  }
}

spec fn is_narrowed(found: Range, below: Range, parent: Range, siblings: Range) -> Bool {
  found.low
      == (if siblings.high is some(most) { max(below.low, parent.low - most) } else { below.low })
    and if parent.high is some(top) {
      found.high is some(high) and high == min(below.high else top, top - siblings.low)
    } else {
      found.high == below.high
    }
}

// Whether `ranges` is complete for the nodes before `end`.
spec fn is_passed_down_to(
  nodes: [Node],
  below: [Range],
  siblings: [Range],
  ranges: [Range],
  end: Int,
) -> Bool {
  require is_linked(nodes), below.size == nodes.size, siblings.size == nodes.size

  ranges.size == nodes.size and ranges[0] == below[0] and every at in 0..nodes.size {
    if at < end and nodes[at].parent is some(parent) {
      is_narrowed(ranges[at], below[at], ranges[parent], siblings[at])
    }
  }
}

proof fn below_holds_figure(tree: Tree, below: [Range], figures: [i128], at: Size) {
  require is_passed_up_from(tree.nodes, below, 0), tree.agrees(figures), at < tree.nodes.size
  decreases tree.nodes.size - at
  claim below[at].has(figures[at])

  children = tree.nodes[at].children
  prove every child in children { below[child].has(figures[child]) } by {
    below_holds_figure(tree, below, figures, child)
  }

  // So their total, which is this node's figure, is in the sum of their ranges.
  total_is_in_sum(children, below, figures)
}

proof fn range_holds_figure(solution: Solution, figures: [i128], at: Size) {
  require solution.tree.agrees(figures), at < solution.tree.nodes.size
  decreases at
  claim solution.ranges[at].has(figures[at])

  below = solution.below
  below_holds_figure(solution.tree, below, figures, at)
  if solution.tree.nodes[at].parent is some(parent) {
    children = solution.tree.nodes[parent].children
    range_holds_figure(solution, figures, parent)

    // The figure is the parent's less the siblings', and each of those is in its own range.
    prove every child in children { below[child].has(figures[child]) }

    total_is_in_sum(all_but(children, at), below, figures)
    split_figures(children, at, figures)
  }
}
