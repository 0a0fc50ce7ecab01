// Why each entry that's cited is needed: without it, there are figures that agree with the rest.

part of totals

// More than any list of stated bounds adds up to, with room in an i128 for as much again.
const witness_limit: i128 = 1 << 120

// Gives one of the bounds' nodes another value.
spec fn moved(bounds: [Bound], one: Size, value: i128) -> [Bound] {
  require one < bounds.size

  bounds.with_item_at(one, Bound { ..bounds[one], value })
}

// Bounds that entries state, on nodes that don't overlap.
spec fn are_parts_of(tree: Tree, parts: [Bound], side: Side, top: Int) -> Bool {
  0 <= top < tree.nodes.size
    and tree.states_all(parts, side)
    and are_apart_under(tree, parts, top)
    and parts.size <= list_limit
}

proof fn stated_values_fit(tree: Tree, bounds: [Bound], side: Side) {
  require tree.states_all(bounds, side), bounds.size <= list_limit
  claim every bound in bounds { 0 <= bound.value <= entry_limit }
  claim every bound in bounds { tree.entry(bound.node).allows(bound.value) }
  claim 0 <= value_of(bounds) <= entry_limit * list_limit

  sum_bounds(bounds, bound => bound.value, 0, entry_limit)
}

// One part can have any value, while the others are at their bounds.
proof fn one_can_move(tree: Tree, parts: [Bound], side: Side, top: Size, one: Size, value: i128) {
  require are_parts_of(tree, parts, side, top), one < parts.size, 0 <= value <= witness_limit
  claim can_be_poured(tree, moved(parts, one, value))

  spec figures = witness(tree, moved(parts, one, value))

  claim tree.adds_up(figures) and tree.allows_at(parts.without(one), figures)
  claim figures[top] == value_of(parts) - parts[one].value + value

  stated_values_fit(tree, parts, side)
  witness_fits(tree, moved(parts, one, value), top)
}

proof fn all_can_hold(tree: Tree, bounds: [Bound], figures: [i128]) {
  require tree.adds_up(figures), tree.allows_at(bounds, figures)
  claim tree.can_all_hold(bounds)
}

// Whether taking any one part away leaves a sum that the total admits.
spec fn is_tipped_by_each(total: Bound, parts: [Bound]) -> Bool {
  total.side == :low or every part in parts { value_of(parts) - part.value <= total.value }
}

proof fn each_is_needed(tree: Tree, total: Bound, parts: [Bound]) {
  require tree.states_all([total], total.side), is_tipped_by_each(total, parts)
  require are_parts_of(tree, parts, total.side.opposite(), Int(total.node))
  require not total.side.admits(total.value, value_of(parts))
  claim tree.needs_each([total] + parts)

  top = Int(total.node)
  stated_values_fit(tree, [total], total.side)

  // Without the total, every part can be at its bound.
  prove tree.can_all_hold(parts) by {
    // Without all three steps, a caller's release may not find this proof.
    stated_values_fit(tree, parts, total.side.opposite())
    witness_fits(tree, parts, top)
    all_can_hold(tree, parts, witness(tree, parts))  // These are the figures that show it.
  }

  // Without a part, that part can be whatever brings the total to its bound.
  prove every one in 0..parts.size { tree.can_all_hold([total] + parts.without(one)) } by {
    value = i128(total.value - value_of(parts) + parts[one].value)
    one_can_move(tree, parts, total.side.opposite(), top, one, value)

    // These are the figures that show it.
    all_can_hold(tree, [total] + parts.without(one), witness(tree, moved(parts, one, value)))
  }

  prove every at in 1..parts.size + 1 {
    ([total] + parts).without(at) == [total] + parts.without(at - 1)
  }
}

proof fn can_be_broken(tree: Tree, bound: Bound, cited: [Bound], figures: [i128]) {
  require tree.adds_up(figures), tree.allows_at(cited, figures)
  require not bound.side.admits(bound.value, figure_at(figures, Int(bound.node)))
  claim tree.can_break(bound, cited)
}

// The nearest value that a bound rules out.
spec fn just_past(bound: Bound) -> i128 {
  require 0 <= bound.value <= entry_limit

  bound.value + if bound.side == :low { -1 } else { 1 }
}

// Whether each bound rules something out, which a lower bound of 0 doesn't.
spec fn all_restrict(bounds: [Bound]) -> Bool {
  every bound in bounds { bound.side == :high or bound.value > 0 }
}

proof fn cites_no_blank(tree: Tree, bounds: [Bound], side: Side) {
  require tree.states_all(bounds, side), all_restrict(bounds)
  claim every bound in bounds { tree.entry(bound.node) != :unknown } by {
    rules_out_a_value(tree.nodes[bound.node], bound.side, bound.value)
  }
}

proof fn rules_out_a_value(node: Node, side: Side, end: i128) {
  require node.stated.end(side) == end, side == :high or end > 0
  claim node.entry != :unknown

  past: i128 = if side == :low { end - 1 } else { end + 1 }
  prove node.stated.has(past) == node.entry.allows(past)
}

// A bound that's the sum of some parts is broken by moving any one of them just past its own.
proof fn sum_needs_each(tree: Tree, bound: Bound, parts: [Bound]) {
  require are_parts_of(tree, parts, bound.side, Int(bound.node)), all_restrict(parts)
  require bound.value == value_of(parts)
  claim tree.needs_each_for(bound, parts)

  prove every one in 0..parts.size { tree.can_break(bound, parts.without(one)) } by {
    value = just_past(parts[one])
    one_can_move(tree, parts, bound.side, Int(bound.node), one, value)
  }
}

// Puts a bound's node just past it, and gives the other parts their values.
spec fn shares_past(bound: Bound, others: [Bound]) -> [Bound] {
  require 0 <= bound.value <= entry_limit

  others + [Bound { ..bound, value: just_past(bound) }]
}

proof fn node_can_pass(tree: Tree, bound: Bound, others: [Bound], top: Size) {
  require top < tree.nodes.size, are_apart_under(tree, others + [bound], top)
  require Int(bound.node) < tree.nodes.size, 0 <= bound.value <= entry_limit, all_restrict([bound])
  require can_be_poured(tree, others), value_of(others) <= witness_limit
  claim can_be_poured(tree, shares_past(bound, others))

  spec figures = witness(tree, shares_past(bound, others))

  claim tree.adds_up(figures) and figures[top] == value_of(others) + just_past(bound)
  claim figures[Int(bound.node)] == just_past(bound)
  claim every at in 0..others.size { figures[Int(others[at].node)] == others[at].value }

  witness_fits(tree, shares_past(bound, others), top)
}

// A bound that's what a total leaves, once its other parts are subtracted.
proof fn remainder_needs_each(tree: Tree, bound: Bound, total: Bound, others: [Bound]) {
  require tree.states_all([total], bound.side), tree.states_all(others, bound.side.opposite())
  require Int(bound.node) < tree.nodes.size,
    are_apart_under(tree, others + [bound], Int(total.node))
  require 0 <= bound.value == total.value - value_of(others)
  require all_restrict([bound]), all_restrict(others), others.size <= list_limit
  claim tree.needs_each_for(bound, [total] + others)

  top = Int(total.node)
  stated_values_fit(tree, [total], bound.side)

  // Without the total, the node can pass its bound while the other parts are at theirs.
  prove tree.can_break(bound, others) by {
    node_can_pass(tree, bound, others, top)
    can_be_broken(tree, bound, others, witness(tree, shares_past(bound, others)))
  }

  // Without another part, the two can pass their bounds in opposite ways, and keep the total.
  prove every one in 0..others.size { tree.can_break(bound, [total] + others.without(one)) } by {
    changed = moved(others, one, just_past(others[one]))
    node_can_pass(tree, bound, changed, top)
    figures = witness(tree, shares_past(bound, changed))
    can_be_broken(tree, bound, [total] + others.without(one), figures)
  }

  prove every at in 1..others.size + 1 {
    ([total] + others).without(at) == [total] + others.without(at - 1)
  }
}
