// Why each figure in a correction occurs. Pin the suspect to it, and each node above to a figure
// that suits it. That makes a plan for every entry but the suspect's, which `fill` can carry out.

part of totals

spec fn just(value: i128) -> Range {
  require value >= 0

  Range { low: value, high: value }
}

// Whether the plan gives the node this value, leaves later nodes as in `below`, and suits all
// others.
spec fn is_pinned(tree: Tree, below: [Range], plan: [Range], at: Size, value: i128) -> Bool {
  at < tree.nodes.size
    and below.size == tree.nodes.size
    and is_plan_except(tree.nodes, plan, at)
    and plan[at].low == value
    and plan[at].high == value
    and every later in at + 1..plan.size { plan[later] == below[later] }
}

spec fn can_be_pinned(tree: Tree, below: [Range], at: Size, value: i128) -> Bool {
  any plan: List<Range> { is_pinned(tree, below, plan, at, value) }
}

// Up to the total, a plan for the rest of the tree will do for the trial.
proof fn top_can_be_pinned(trial: Tree, below: [Range], rest: Solution, top: Size, value: i128) {
  require is_trial(trial, below, rest, top), rest.ranges[top].has(value), value <= pin_limit
  claim can_be_pinned(trial, below, top, value)

  above = rest.pinned(top, value)
  plan = above[..top + 1] + below[top + 1..]
  prove every at in 0..top { can_be_shared(trial.nodes[at], plan, plan[at]) } by {
    same_ranges(trial.nodes[at].children, plan, above)
  }

  prove every at in top + 1..plan.size { can_be_shared(trial.nodes[at], plan, plan[at]) } by {
    same_ranges(trial.nodes[at].children, plan, below)
  }
}

proof fn child_can_be_pinned(
  tree: Tree,
  below: [Range],
  parent: Size,
  total: i128,
  at: Size,
  value: i128,
) {
  require at < tree.nodes.size, tree.nodes[at].parent == parent, value >= 0
  require can_be_pinned(tree, below, parent, total), tree.nodes[parent].stated.has(total)
  require can_add_up_to(all_but(tree.nodes[parent].children, at), below, total - value)
  claim can_be_pinned(tree, below, at, value)

  children = tree.nodes[parent].children
  prove every before: List<Range> {
    if is_pinned(tree, below, before, parent, total) { can_be_pinned(tree, below, at, value) }
  } by {
    plan = before.with_item_at(at, just(value))
    split_ranges(children, at, plan)
    same_ranges(all_but(children, at), plan, below)
    prove every other in 0..plan.size {
      other == at or other == parent or can_be_shared(tree.nodes[other], plan, plan[other])
    } by {
      same_ranges(tree.nodes[other].children, before, plan)
    }
  }
}

proof fn outside_fits(
  tree: Tree,
  below: [Range],
  paths: Paths,
  top_range: Range,
  outside: Map<Size, Range>,
  at: Size,
) {
  require paths.are_in(tree), top_range.ends_by(total_limit), at == paths.top or paths.nodes.has(at)
  require is_passed_down_along(tree, below, paths.top, top_range, paths.nodes, outside)
  decreases at
  claim if outside.get(at) is some(range) { range.ends_by(total_limit) }

  if at != paths.top and tree.nodes[at].parent is some(parent) {
    outside_fits(tree, below, paths, top_range, outside, parent)
    sum_is_a_range(all_but(tree.nodes[parent].children, at), below)
  }
}

proof fn outside_can_be_pinned(
  trial: Tree,
  below: [Range],
  rest: Solution,
  paths: Paths,
  outside: Map<Size, Range>,
  at: Size,
  value: i128,
) {
  require is_trial(trial, below, rest, paths.top),
    paths.are_in(trial),
    at == paths.top or paths.nodes.has(at)
  require is_passed_down_along(
    trial,
    below,
    paths.top,
    rest.ranges[paths.top],
    paths.nodes,
    outside,
  )
  require outside.get(at) is some(range) and range.has(value)
  require value <= correction_limit + lows(trial.nodes[at].children, below)
  decreases at
  claim can_be_pinned(trial, below, at, value)

  if at == paths.top {
    children_fit(trial, below, at)
    top_can_be_pinned(trial, below, rest, at, value)
  } else if trial.nodes[at].parent is some(parent) {
    siblings = all_but(trial.nodes[parent].children, at)
    prove is_left(outside.get(at), outside.get(parent), trial.nodes[parent].stated, siblings, below)
    range_fits(rest, paths.top)
    outside_fits(trial, below, paths, rest.ranges[paths.top], outside, parent)
    children_fit(trial, below, parent)
    split_ranges(trial.nodes[parent].children, at, below)
    sum_is_a_range(siblings, below)
    prove lows(trial.nodes[at].children, below) <= below[at].low

    total = i128(
      max(max(outside[parent].low, trial.nodes[parent].stated.low), value + lows(siblings, below))
    )
    outside_can_be_pinned(trial, below, rest, paths, outside, parent, total)
    child_can_be_pinned(trial, below, parent, total, at, value)
  }
}

proof fn pinned_figure_occurs(
  contradiction: Contradiction,
  trial: Tree,
  below: [Range],
  rest: Tree,
  id: Id,
  value: i128,
) {
  require Int(id) < trial.nodes.size,
    is_looser(rest, trial),
    rest.nodes[id].is_blank(),
    can_be_pinned(trial, below, Int(id), value)
  require trial.nodes[id].children.is_empty()
    or can_add_up_to(trial.nodes[id].children, below, value)
  claim trial.can_be_corrected_to(rest, contradiction, id, value)

  prove every plan: List<Range> {
    if is_pinned(trial, below, plan, Int(id), value) {
      trial.can_be_corrected_to(rest, contradiction, id, value)
    }
  } by {
    same_ranges(trial.nodes[id].children, plan, below)
    prove is_plan(rest.nodes, plan)
    figures = fill(rest, plan)
    prove every at, node in trial.nodes { at == Int(id) or node.stated.has(figures[at]) }
    prove trial.agrees_without(rest, contradiction, id, figures)
  }
}

proof fn suspect_is_possible(
  contradiction: Contradiction,
  trial: Tree,
  below: [Range],
  rest: Solution,
  paths: Paths,
  outside: Map<Size, Range>,
  parts: Range,
  suspect: Suspect,
) {
  require is_trial_of(contradiction, trial, below, rest, paths),
    contradiction.cites(Int(suspect.node))
  require is_passed_down_along(
    trial,
    below,
    paths.top,
    rest.ranges[paths.top],
    paths.nodes,
    outside,
  )
  require trial.nodes[suspect.node].children.is_empty()
    or is_sum(parts, trial.nodes[suspect.node].children, below)
  require parts.ends_by(total_limit), suspect.name == trial.nodes[suspect.node].name
  require outside.get(Int(suspect.node))?.intersection(parts) == suspect.correction
  claim suspect.is_possible(trial, rest.tree, contradiction)

  at = Int(suspect.node)
  range_fits(rest, paths.top)
  outside_fits(trial, below, paths, rest.ranges[paths.top], outside, at)
  prove every value: i128 {
    if suspect.correction.has(value) and value <= correction_limit {
      trial.can_be_corrected_to(rest.tree, contradiction, suspect.node, value)
    }
  } by {
    outside_can_be_pinned(trial, below, rest, paths, outside, at, value)
    pinned_figure_occurs(contradiction, trial, below, rest.tree, suspect.node, value)
  }
}
