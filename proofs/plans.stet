// A plan gives each node a range from which any figure can be picked, and then shared out among its
// children.

part of totals

spec fn is_within(inner: Range, outer: Range) -> Bool {
  inner.low >= outer.low and if outer.high is some(top) { inner.high is some(high) and high <= top }
}

// Whether the node's entry allows every value in `allowed`, and its children can add up to each.
spec fn can_be_shared(node: Node, plan: [Range], allowed: Range) -> Bool {
  is_within(allowed, node.stated)
    and if not node.children.is_empty() {
      lows(node.children, plan) <= allowed.low
        and if unbounded(node.children, plan) <= 0 {
          allowed.high is some(high) and high <= highs(node.children, plan)
        }
    }
}

spec fn is_plan_except(nodes: [Node], plan: [Range], unfinished: Size?) -> Bool {
  plan.size == nodes.size
    and every at in 0..nodes.size { unfinished == at or can_be_shared(nodes[at], plan, plan[at]) }
}

spec fn is_plan(nodes: [Node], plan: [Range]) -> Bool { is_plan_except(nodes, plan, none) }

// Narrowing one node's range can only spoil the plan for its parent.
proof fn narrow_plan(tree: Tree, before: [Range], after: [Range], at: Size) {
  require at < tree.nodes.size, is_plan_except(tree.nodes, before, at), after.size == before.size
  require every other in 0..before.size { other == at or after[other] == before[other] }
  require can_be_shared(tree.nodes[at], before, after[at])
  claim is_plan_except(tree.nodes, after, tree.nodes[at].parent)

  prove every other in 0..after.size {
    tree.nodes[at].parent == other or can_be_shared(tree.nodes[other], after, after[other])
  } by {
    same_ranges(tree.nodes[other].children, before, after)
  }
}

proof fn same_figures(parts: [Size], a: [i128], b: [i128]) {
  require every part in parts { a.get(part) == b.get(part) }
  claim total_of(parts, a) == total_of(parts, b)
}

// Whether the figures are in their ranges, and add up for the nodes before `end`.
spec fn is_filled_to(nodes: [Node], plan: [Range], figures: [i128], end: Int) -> Bool {
  require plan.size == nodes.size

  figures.size == nodes.size and every at in 0..nodes.size {
    plan[at].has(figures[at])
      and if at < end and not nodes[at].children.is_empty() {
        figures[at] == total_of(nodes[at].children, figures)
      }
  }
}
