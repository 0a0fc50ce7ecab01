// Why contradictions can be set aside one after another, in a single pass up the tree.

part of totals

// Whether the contradiction's total is in the tree, with its parts under it.
spec fn Contradiction.is_in(self, tree: Tree) -> Bool {
  Int(@total.node) < tree.nodes.size
    and @has_parts_under_total(tree)
    and every part in @parts { @total.node < part.node and Int(part.node) < tree.nodes.size }
}

proof fn under_is_later(tree: Tree, node: Int, top: Int) {
  require tree.is_under(node, top)
  decreases node
  claim 0 <= top < node < tree.nodes.size
}

spec fn Paths.are_in(self, tree: Tree) -> Bool {
  @top < tree.nodes.size and is_increasing(@nodes) and every at in @nodes {
    @top < at < tree.nodes.size
      and tree.nodes[at].parent is some(parent)
      and (parent == @top or @nodes.has(parent))
  }
}

// Whether `below` is complete for the nodes after `top`, apart from those that are stale.
spec fn is_passed_up_except(tree: Tree, below: [Range], top: Int, stale: [Size]) -> Bool {
  below.size == tree.nodes.size and every at in 0..below.size {
    if at > top and not stale.has(at) { is_passed_up(tree.nodes[at], below, below[at]) }
  }
}

spec fn is_withdrawn(before: Tree, after: Tree, contradiction: Contradiction) -> Bool {
  after.has_shape_of(before) and every at, node in after.nodes {
    if contradiction.cites(at) { node.is_blank() } else { node.has_entry_of(before.nodes[at]) }
  }
}

// Whether `rest` is `given` with some entries withdrawn.
spec fn is_looser(rest: Tree, given: Tree) -> Bool {
  rest.has_shape_of(given)
    and every at, node in rest.nodes { node.is_blank() or node.has_entry_of(given.nodes[at]) }
}

// A plan for the nodes after `top` shows that none of them conflicts, and is still one when entries
// are withdrawn.
spec fn is_plan_under(tree: Tree, plan: [Range], top: Int) -> Bool {
  plan.size == tree.nodes.size and every at in 0..plan.size {
    if at > top { can_be_shared(tree.nodes[at], plan, plan[at]) }
  }
}

spec fn has_plan_under(tree: Tree, top: Int) -> Bool {
  any plan: List<Range> { is_plan_under(tree, plan, top) }
}

spec fn is_plan_with_parts(
  given: Tree,
  rest: Tree,
  contradiction: Contradiction,
  plan: [Range],
) -> Bool {
  is_plan_under(rest, plan, Int(contradiction.total.node))
    and plan.size == given.nodes.size
    and every part in contradiction.parts {
      Int(part.node) < plan.size and is_within(plan[Int(part.node)], given.nodes[part.node].stated)
    }
}

// Whether the contradiction's parts can be put back in `rest` with no conflict under its total.
spec fn parts_can_return(given: Tree, rest: Tree, contradiction: Contradiction) -> Bool {
  any plan: List<Range> { is_plan_with_parts(given, rest, contradiction, plan) }
}

proof fn sum_is_within(parts: [Size], inner: [Range], outer: [Range]) {
  require inner.size == outer.size
  require every part in parts { part < inner.size and is_within(inner[part], outer[part]) }
  claim lows(parts, inner) >= lows(parts, outer)
  claim if unbounded(parts, outer) <= 0 {
    unbounded(parts, inner) <= 0 and highs(parts, inner) <= highs(parts, outer)
  }
}

proof fn plan_is_within_below(tree: Tree, plan: [Range], below: [Range], top: Size, at: Size) {
  require top < at < tree.nodes.size,
    is_plan_under(tree, plan, top),
    is_passed_up_from(tree.nodes, below, at + 1)
  decreases tree.nodes.size - at
  claim tree.nodes[at].children.is_empty() or not conflicts(tree.nodes[at], below)
  claim if is_passed_up(tree.nodes[at], below, below[at]) { is_within(plan[at], below[at]) }

  children = tree.nodes[at].children
  prove every child in children { is_within(plan[child], below[child]) } by {
    plan_is_within_below(tree, plan, below, top, child)
  }

  sum_is_within(children, plan, below)
}

proof fn plan_leaves_no_conflict(tree: Tree, below: [Range], top: Size, at: Size) {
  require top < at < tree.nodes.size,
    has_plan_under(tree, top),
    is_passed_up_from(tree.nodes, below, at + 1)
  claim tree.nodes[at].children.is_empty() or not conflicts(tree.nodes[at], below)

  prove every plan: List<Range> {
    if is_plan_under(tree, plan, top) {
      tree.nodes[at].children.is_empty() or not conflicts(tree.nodes[at], below)
    }
  } by {
    plan_is_within_below(tree, plan, below, top, at)
  }
}

proof fn below_is_a_plan(
  before: Tree,
  after: Tree,
  below: List<Range>,
  contradiction: Contradiction,
) {
  require contradiction.is_in(before), is_withdrawn(before, after, contradiction)
  require is_passed_up_from(before.nodes, below, Int(contradiction.total.node) + 1)
  claim has_plan_under(after, Int(contradiction.total.node))
    and parts_can_return(before, after, contradiction)
}

proof fn same_sums(a: Tree, b: Tree) {
  require a.has_shape_of(b)
  claim every figures: List<i128> { a.adds_up(figures) == b.adds_up(figures) }
}

proof fn is_in_same_shape(a: Tree, b: Tree, contradiction: Contradiction) {
  require a.has_shape_of(b), contradiction.is_isolated_in(b)
  claim contradiction.is_in(a)

  prove every part in contradiction.parts {
    contradiction.total.node < part.node
      and a.is_under(Int(part.node), Int(contradiction.total.node))
  } by {
    under_is_later(b, Int(part.node), Int(contradiction.total.node))
  }
}

// A bound that rules something out isn't from a blank, so it's from an entry that was given.
proof fn cites_given_entries(given: Tree, rest: Tree, contradiction: Contradiction) {
  require is_looser(rest, given),
    contradiction.is_isolated_in(rest),
    all_restrict(contradiction.cited())
  claim every at, node in rest.nodes {
    if contradiction.cites(at) {
      node.has_entry_of(given.nodes[at]) and node.entry != :unknown
    }
  }

  cites_no_blank(rest, [contradiction.total], contradiction.total.side)
  cites_no_blank(rest, contradiction.parts, contradiction.total.side.opposite())
}

proof fn is_isolated_in_given(given: Tree, rest: Tree, contradiction: Contradiction) {
  require rest.has_shape_of(given), contradiction.is_isolated_in(rest)
  require every at, node in rest.nodes {
    if contradiction.cites(at) { node.has_entry_of(given.nodes[at]) }
  }

  claim contradiction.is_isolated_in(given)

  cited = contradiction.cited()

  prove contradiction.is_real(given)
  prove every at in 0..cited.size { given.can_all_hold(cited.without(at)) } by {
    same_entries_hold(given, rest, cited.without(at))
  }
}

proof fn same_entries_hold(given: Tree, rest: Tree, bounds: [Bound]) {
  require rest.has_shape_of(given), rest.can_all_hold(bounds)
  require every bound in bounds {
    Int(bound.node) < rest.nodes.size
      and rest.nodes[bound.node].has_entry_of(given.nodes[bound.node])
  }

  claim given.can_all_hold(bounds)
}

// Whether the parts can return doesn't suffer from withdrawing more, or from how many were before.
proof fn parts_can_still_return(
  given: Tree,
  earlier: Tree,
  before: Tree,
  after: Tree,
  contradiction: Contradiction,
) {
  require parts_can_return(earlier, before, contradiction),
    is_looser(after, before),
    earlier.has_shape_of(given)
  require every at, node in earlier.nodes {
    if contradiction.cites(at) { node.has_entry_of(given.nodes[at]) }
  }

  claim parts_can_return(given, after, contradiction)
}

proof fn one_more_is_aside(
  given: Tree,
  before: Tree,
  after: Tree,
  found: [Contradiction],
  next: Contradiction,
) {
  require before.is_without(given, found), are_separate(found.reversed())
  require every one in found {
    next.total.node < one.total.node and parts_can_return(given, before, one)
  }

  require next.is_isolated_in(before), all_restrict(next.cited())
  require is_withdrawn(before, after, next), parts_can_return(before, after, next)
  claim after.is_without(given, found + [next]) and are_separate((found + [next]).reversed())
  claim next.is_isolated_in(given)
  claim every one in found + [next] { parts_can_return(given, after, one) }

  cites_given_entries(given, before, next)
  is_isolated_in_given(given, before, next)
  parts_can_still_return(given, before, after, after, next)
  prove every one in found { parts_can_return(given, after, one) }
}
