// Why each entry that's cited is needed: without it, there are figures that agree with the rest.

part of totals

// Gives one of the bounds' nodes another value.
spec fn moved(bounds: [Bound], one: Size, value: i128) -> [Bound] {
  require one < bounds.size

  bounds.with_item_at(one, Bound { ..bounds[one], value })
}

// Bounds that entries state, on nodes that don't overlap.
spec fn are_parts_of(tree: Tree, parts: [Bound], side: Side, top: Int) -> Bool {
  0 <= top < tree.nodes.size
    and tree.states_all(parts, side)
    and are_apart_under(tree, parts, top)
    and parts.size <= 1 << 48
}

proof fn stated_values_fit(tree: Tree, bounds: [Bound], side: Side) {
  require tree.states_all(bounds, side), bounds.size <= 1 << 48
  claim every bound in bounds { 0 <= bound.value <= entry_limit }
  claim every bound in bounds { tree.entry(bound.node).allows(bound.value) }
  claim 0 <= value_of(bounds) <= entry_limit * (1 << 48)

  sum_bounds(bounds, bound => bound.value, 0, entry_limit)
}

// One part can have any value, while the others are at their bounds.
proof fn one_can_move(tree: Tree, parts: [Bound], side: Side, top: Size, one: Size, value: i128) {
  require are_parts_of(tree, parts, side, top), one < parts.size, 0 <= value <= 1 << 120
  claim can_be_poured(tree, moved(parts, one, value))

  spec figures = witness(tree, moved(parts, one, value))

  claim tree.adds_up(figures) and tree.allows_at(parts.without(one), figures)
  claim figures[top] == value_of(parts) - parts[one].value + value

  stated_values_fit(tree, parts, side)
  prove every other: List<i128> {
    cited_total(moved(parts, one, value), other) == cited_total(parts, other)
  }

  witness_fits(tree, moved(parts, one, value), top)
  prove every at in 0..parts.size {
    at == one or figures[Int(parts[at].node)] == moved(parts, one, value)[at].value
  }
}

proof fn all_can_hold(tree: Tree, bounds: [Bound], figures: [i128]) {
  require tree.adds_up(figures), tree.allows_at(bounds, figures)
  claim tree.can_all_hold(bounds)
}

// Whether taking any one part away leaves a sum that the total admits.
spec fn is_tipped_by_each(total: Bound, parts: [Bound]) -> Bool {
  total.side == :low or every part in parts { value_of(parts) - part.value <= total.value }
}

proof fn each_is_needed(tree: Tree, total: Bound, parts: [Bound]) {
  require tree.states_all([total], total.side), is_tipped_by_each(total, parts)
  require are_parts_of(tree, parts, total.side.opposite(), Int(total.node))
  require not total.side.admits(total.value, value_of(parts))
  claim tree.needs_each([total] + parts)

  top = Int(total.node)
  stated_values_fit(tree, [total], total.side)
  stated_values_fit(tree, parts, total.side.opposite())

  // Without the total, every part can be at its bound.
  prove tree.can_all_hold(parts) by {
    witness_fits(tree, parts, top)
    all_can_hold(tree, parts, witness(tree, parts))
  }

  // Without a part, that part can be whatever brings the total to its bound.
  prove every one in 0..parts.size { tree.can_all_hold([total] + parts.without(one)) } by {
    value = i128(total.value - value_of(parts) + parts[one].value)
    one_can_move(tree, parts, total.side.opposite(), top, one, value)
    all_can_hold(tree, [total] + parts.without(one), witness(tree, moved(parts, one, value)))
  }

  prove ([total] + parts).without(0) == parts
  prove every at in 1..parts.size + 1 {
    ([total] + parts).without(at) == [total] + parts.without(at - 1)
  }
}
