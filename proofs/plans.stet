// A plan gives each node a range from which any figure can be picked, and then shared out among its
// children.

part of totals

// Whether every value in `inner` is in `outer`.
spec fn is_within(inner: Range, outer: Range) -> Bool {
  inner.low >= outer.low and if outer.high is some(top) { inner.high is some(high) and high <= top }
}

// Whether the node's entry allows every value in `allowed`, and its children can add up to each.
spec fn can_be_shared(node: Node, plan: [Range], allowed: Range) -> Bool {
  is_within(allowed, node.stated)
    and if not node.children.is_empty() {
      lows(node.children, plan) <= allowed.low
        and if unbounded(node.children, plan) <= 0 {
          allowed.high is some(high) and high <= highs(node.children, plan)
        }
    }
}

spec fn is_plan_except(nodes: [Node], plan: [Range], unfinished: Size?) -> Bool {
  plan.size == nodes.size
    and every at in 0..nodes.size { unfinished == at or can_be_shared(nodes[at], plan, plan[at]) }
}

spec fn is_plan(nodes: [Node], plan: [Range]) -> Bool { is_plan_except(nodes, plan, none) }

spec fn is_in_plan(figures: [i128], plan: [Range]) -> Bool {
  figures.size == plan.size and every at in 0..plan.size { plan[at].has(figures[at]) }
}

proof fn below_holds_figures(tree: Tree, below: [Range], figures: [i128]) {
  require is_passed_up_from(tree.nodes, below, 0), tree.agrees(figures)
  claim is_in_plan(figures, below)

  prove every at in 0..tree.nodes.size { below[at].has(figures[at]) } by {
    below_holds_figure(tree, below, figures, at)
  }
}

// Narrowing one node's range can only spoil the plan for its parent.
proof fn narrow_plan(tree: Tree, before: [Range], after: [Range], at: Size) {
  require at < tree.nodes.size, is_plan_except(tree.nodes, before, at), after.size == before.size
  require every other in 0..before.size { other == at or after[other] == before[other] }
  require can_be_shared(tree.nodes[at], before, after[at])
  claim is_plan_except(tree.nodes, after, tree.nodes[at].parent)

  prove every other in 0..after.size {
    tree.nodes[at].parent == other or can_be_shared(tree.nodes[other], after, after[other])
  } by {
    same_ranges(tree.nodes[other].children, before, after)
  }
}

proof fn same_figures(parts: [Size], a: [i128], b: [i128]) {
  require every part in parts { a.get(part) == b.get(part) }
  claim total_of(parts, a) == total_of(parts, b)
}

// Whether the figures are in their ranges, and add up for the nodes before `end`.
spec fn is_filled_to(nodes: [Node], plan: [Range], figures: [i128], end: Int) -> Bool {
  require plan.size == nodes.size

  figures.size == nodes.size and every at in 0..nodes.size {
    plan[at].has(figures[at])
      and if at < end and not nodes[at].children.is_empty() {
        figures[at] == total_of(nodes[at].children, figures)
      }
  }
}

spec fn is_full(part: Size, plan: [Range], figures: [i128]) -> Bool {
  plan.get(part)?.high is some(high) and figure_at(figures, part) == high
}

// Whether a part has more than its least only if those before it have all that they can take.
spec fn is_greedy(parts: [Size], plan: [Range], figures: [i128]) -> Bool {
  every j in 0..parts.size {
    every i in 0..j {
      figure_at(figures, parts[j]) == low_at(plan, parts[j]) or is_full(parts[i], plan, figures)
    }
  }
}

proof fn total_is_larger(parts: [Size], a: [i128], b: [i128], position: Size) {
  require every i in 0..parts.size { figure_at(a, parts[i]) <= figure_at(b, parts[i]) }
  require position < parts.size, figure_at(a, parts[position]) < figure_at(b, parts[position])
  claim total_of(parts, a) < total_of(parts, b)
}

proof fn greedy_favors_earlier(tree: Tree, plan: [Range], chosen: [i128], other: [i128]) {
  require is_in_plan(other, plan), tree.agrees(chosen), tree.agrees(other)
  require every node in tree.nodes { is_greedy(node.children, plan, chosen) }
  claim tree.favors_earlier_children(chosen, other)

  // If a child has room for more, the later ones are at their least, and have nothing to give it.
  prove every at, node in tree.nodes {
    every position, child in node.children {
      if figure_at(other, child) > figure_at(chosen, child) and every i in 0..position {
        figure_at(other, node.children[i]) >= figure_at(chosen, node.children[i])
      } {
        figure_at(other, at) > figure_at(chosen, at)
      }
    }
  } by {
    total_is_larger(node.children, chosen, other, position)  // So their parent has to be larger.
  }
}
