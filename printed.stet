// Produces fillings that keep the figures that were printed.
//
// Printed figures needn't add up, so they're pinned one at a time, each only if there's still room
// for it. Solving again after each would take too long. But a walk around the tree, which passes
// bounds down as it enters a branch and up as it leaves, always knows the range of the node it's
// at.

part of totals

// Returns a consistent filling for publishing, in which each rounded entry has the figure that was
// shown. The other nodes are filled in as `filling` does it.
//
// If the printed figures can't all be kept, totals come before their parts, and earlier children
// before later ones. Those that have to move stay as near as they then can.
pub fn Solution.filling_as_printed(self) -> Filling {
  claim @tree.agrees(result.items)
  claim every figures: List<i128> {
    if @tree.agrees(figures) and @tree.keeps_printed(figures) { @tree.keeps_printed(result.items) }
  }

  claim if not @tree.has_rounded_entry() { result.items == @filling().items }

  // No filling keeps another printed figure without giving up one that this keeps.
  claim every figures: List<i128> {
    if @tree.agrees(figures) and @tree.keeps_as_much(figures, result.items) {
      @tree.keeps_as_much(result.items, figures)
    }
  }

  // Nor does any bring one nearer without taking another farther. Of those that tie with it, this
  // has the least total and favors earlier children.
  claim every figures: List<i128> {
    if @tree.agrees(figures) and @tree.is_as_near(figures, result.items) {
      @tree.is_as_near(result.items, figures)
        and result[@tree.root()] <= figures[0]
        and @tree.favors_earlier_children(result.items, figures)
    }
  }

  plan = @plan_as_printed(tour(@tree))
  items = fill(@tree, plan)
  prove every figures: List<i128> {
    if @tree.agrees(figures) and @tree.is_as_near(figures, items) {
      is_in_plan(figures, plan)
        and @tree.is_as_near(items, figures)
        and @tree.favors_earlier_children(items, figures)
    }
  } by {
    greedy_favors_earlier(@tree, plan, items, figures)
  }

  Filling { items }
}

// Returns a filling for publishing, which agrees with every entry that wasn't set aside, and gives
// the rounded ones the figures that the solution's filling for publishing does.
//
// The exact and rounded entries that were set aside then keep their figures where they still can,
// in the same order. Those that have to move stay as near as they then can.
pub fn Audit.filling_as_printed(self) -> Filling {
  spec tree = @solution.tree

  claim tree.agrees(result.items)
  claim tree.rounds_alike(result.items, @solution.filling_as_printed().items)
  claim if @findings.is_empty() { result.items == @solution.filling_as_printed().items }

  // No such filling keeps another figure that was set aside without giving up one that this keeps.
  claim every figures: List<i128> {
    if tree.agrees(figures)
        and tree.rounds_alike(figures, result.items)
        and @keeps_as_much(figures, result.items) {
      @keeps_as_much(result.items, figures)
    }
  }

  // Nor does any bring one nearer without taking another farther. Of those that tie with it, this
  // has the least total and favors earlier children.
  claim every figures: List<i128> {
    if tree.agrees(figures)
        and tree.rounds_alike(figures, result.items)
        and @is_as_near(figures, result.items) {
      @is_as_near(result.items, figures)
        and result[tree.root()] <= figures[0]
        and tree.favors_earlier_children(result.items, figures)
    }
  }

  stops = tour(@solution.tree)
  rounded = @solution.plan_as_printed(stops)
  plan = keep_printed(@solution.tree, stops, rounded, @printed_aside)
  items = fill(@solution.tree, plan)
  prove every figures: List<i128> {
    if tree.agrees(figures) and tree.rounds_alike(figures, items) { is_in_plan(figures, rounded) }
  }

  prove every figures: List<i128> {
    if tree.agrees(figures) and tree.rounds_alike(figures, items) and @is_as_near(figures, items) {
      is_in_plan(figures, plan)
        and @is_as_near(items, figures)
        and tree.favors_earlier_children(items, figures)
    }
  } by {
    greedy_favors_earlier(tree, plan, items, figures)
  }

  Filling { items }
}

// Narrows `below` to one figure for each rounded entry.
fn Solution.plan_as_printed(self, stops: [Size]) -> List<Range> {
  proved require is_tour(@tree, stops)
  claim is_plan(@tree.nodes, result) and is_bounded(@tree, result)
  claim if not @tree.has_rounded_entry() { result == @below }
  claim every at, node in @tree.nodes {
    if node.entry is :rounded(..) { result[at].high == result[at].low }
  }

  claim every figures: List<i128> {
    if @tree.agrees(figures) and @tree.keeps_as_much(figures, low_ends(result)) {
      @tree.keeps_as_much(low_ends(result), figures)
    }
  }

  claim every figures: List<i128> {
    if @tree.agrees(figures) and @tree.is_as_near(figures, low_ends(result)) {
      is_in_plan(figures, result)
    }
  }

  proof below_is_bounded(@tree, @below)
  prove every figures: List<i128> {
    if @tree.agrees(figures) { is_in_plan(figures, @below) }
  } by {
    below_holds_figures(@tree, @below, figures)
  }

  printed =
    @tree.nodes.map(node => if node.entry is :rounded(shown, _, _) { some(shown) } else { none })
  keep_printed(@tree, stops, @below, printed)
}

// Narrows a plan to one figure for each node that has a printed one.
fn keep_printed(tree: Tree, stops: [Size], plan: [Range], printed: [Int?]) -> List<Range> {
  proved require is_tour(tree, stops), printed.size == tree.nodes.size
  proved require is_plan(tree.nodes, plan), is_bounded(tree, plan)
  claim is_plan(tree.nodes, result) and is_bounded(tree, result) and is_narrower(result, plan)
  claim if has_no_figure(printed) { result == plan }
  claim every at, shown in printed {
    if shown is not none { result[at].high == result[at].low }
  }

  claim every figures: List<i128> {
    if tree.agrees(figures)
        and is_in_plan(figures, plan)
        and is_no_worse(printed, figures, result, :shown) {
      every at, shown in printed {
        if shown is some(figure) and figures[at] == figure { result[at].low == figure }
      }
    }
  }

  claim every figures: List<i128> {
    if tree.agrees(figures)
        and is_in_plan(figures, plan)
        and is_no_worse(printed, figures, result, :nearest) {
      is_in_plan(figures, result)
    }
  }

  kept = pin_printed(tree, stops, plan, printed, :shown)
  pin_printed(tree, stops, kept, printed, :nearest)
}

// What a printed figure's node may be pinned to. Pinning to the nearest figure comes second, since
// it could take the room that a later one needs to stay as shown.
type Aim = shown | nearest

// Lists the stops on a walk that goes from the root down to each child in turn, and back up.
fn tour(tree: Tree) -> List<Size> {
  claim is_tour(tree, result)

  var stops: List<Size> = [0], at: Size = 0
  var unvisited: List<Size> = tree.nodes.map(node => node.children.size)
  loop {
    decreases (unvisited.sum(), at)
    invariant at < tree.nodes.size and is_route(tree, stops, at)
    invariant unvisited.size == tree.nodes.size
      and every other, node in tree.nodes { unvisited[other] <= node.children.size }
    invariant has_toured(tree, stops, unvisited, at)

    if unvisited[at] > 0 {
      children = tree.nodes[at].children
      child = children[children.size - unvisited[at]]
      unvisited[at] -= 1
      at = child
    } else {
      at = tree.nodes[at].parent else break
    }

    stops.push(at)
  }

  prove every other in 0..tree.nodes.size { stops.has(other) } by {
    tour_misses_nothing(tree, stops, unvisited, other)
  }

  stops
}

// Pins each node that has a printed figure, if it can meet the aim when the tour gets there.
fn pin_printed(tree: Tree, stops: [Size], plan: [Range], printed: [Int?], aim: Aim) -> List<Range> {
  proved require is_tour(tree, stops), printed.size == tree.nodes.size
  proved require is_plan(tree.nodes, plan), is_bounded(tree, plan)
  claim is_plan(tree.nodes, result) and is_bounded(tree, result) and is_narrower(result, plan)
  claim if has_no_figure(printed) { result == plan }
  claim if aim == :nearest {
    every at, shown in printed {
      if shown is not none { result[at].high == result[at].low }
    }
  }

  claim every figures: List<i128> {
    if tree.agrees(figures)
        and is_in_plan(figures, plan)
        and is_no_worse(printed, figures, result, aim) {
      is_in_plan(figures, result)
        and every at, shown in printed { is_settled(shown, result[at], figures[at], aim) }
    }
  }

  var walk = Walk.new(tree, plan)
  walk.pin(tree, printed, aim)
  for i in 1..stops.size {
    invariant walk.is_sound(tree) and walk.at == stops[i - 1] and is_narrower(walk.plan, plan)
    invariant if aim == :nearest { walk.has_pinned(tree, printed, stops[..i]) }
    invariant every figures: List<i128> {
      if tree.agrees(figures)
          and is_in_plan(figures, plan)
          and is_no_worse(printed, figures, walk.plan, aim) {
        walk.allows(tree, figures) and walk.has_settled(tree, printed, stops[..i], figures, aim)
      }
    }

    if stops[i] > walk.at {
      walk.go_down(tree, stops[i])
      walk.pin(tree, printed, aim)
    } else {
      walk.go_up(tree)
    }
  }

  walk.narrow_to_children(tree)
  take walk.plan
}

type Walk {
  at: Size,
  // What each node could be, going by the entries and pins in its branch. For `at` and the nodes
  // above it, the pins under them only count once the walk has left them.
  plan: List<Range>,
  // What each node's children add up to in `plan`.
  sums: List<Sum>,
  // What `at` and each node above it could be when the walk got there, going by the whole tree.
  possible: List<Range>,
}

fn Walk.new(tree: Tree, plan: [Range]) -> Walk {
  proved require is_plan(tree.nodes, plan), is_bounded(tree, plan)
  claim result.is_sound(tree) and result.at == 0 and result.plan == plan and result.possible == plan

  prove every at, node in tree.nodes { sum_fits(node.children, plan) } by {
    bounded_parts_fit(tree, plan, at)
  }

  sums = tree.nodes.map(node => sum_of(node.children, plan))
  Walk { at: 0, plan, sums, possible: plan }
}

fn Walk.pin(edit self, tree: Tree, printed: [Int?], aim: Aim) {
  proved require @is_sound(tree), @can_share(tree, @possible[@at]), printed.size == tree.nodes.size
  claim @is_sound(tree) and @at == old @at and is_narrower(@plan, old @plan)
  claim if printed[@at] is none {
    @plan == old @plan
  } else if aim == :nearest {
    @plan[@at].high == @plan[@at].low
  }

  claim every figures: List<i128> {
    if (old self).allows(tree, figures) and is_no_worse(printed, figures, @plan, aim) {
      @allows(tree, figures) and is_settled(printed[@at], @plan[@at], figures[@at], aim)
    }
  }

  shown = printed[@at] else return
  figure = @possible[@at].nearest_to(shown)
  if aim == :shown and figure != shown { return }
  proof bounded_parts_fit(tree, @plan, @at)
  @narrow(tree, Range { low: figure, high: figure })
}

fn Walk.go_down(edit self, tree: Tree, child: Size) {
  proved require @is_sound(tree), child < tree.nodes.size, tree.nodes[child].parent == @at
  claim @is_sound(tree) and @at == child and @can_share(tree, @possible[child])
  claim @plan == old @plan
  claim every figures: List<i128> {
    if tree.agrees(figures) and (old self).allows(tree, figures) { @allows(tree, figures) }
  } by {
    total_is_in_sum(all_but(tree.nodes[old @at].children, child), @plan, figures)
    split_figures(tree.nodes[old @at].children, child, figures)
  }

  proof split_ranges(tree.nodes[@at].children, child, @plan)
  proof sum_is_a_range(all_but(tree.nodes[@at].children, child), @plan)
  siblings = @sums[@at].without(@plan[child]).range()
  left = @possible[@at].minus(siblings) else panic("a parent has room for its children")
  @possible[child] = @plan[child].intersection(left) else panic("a child fits its parent")
  @at = child
}

fn Walk.go_up(edit self, tree: Tree) {
  proved require @is_sound(tree), @at > 0
  claim @is_sound(tree) and tree.nodes[old @at].parent == @at and is_narrower(@plan, old @plan)
  claim if is_plan(tree.nodes, old @plan) { @plan == old @plan }
  claim every figures: List<i128> {
    if tree.agrees(figures) and (old self).allows(tree, figures) { @allows(tree, figures) }
  }

  @narrow_to_children(tree)
  parent = tree.nodes[@at].parent else panic("a tour doesn't go above the root")
  proof split_ranges(tree.nodes[parent].children, @at, @plan)
  @at = parent
}

// Brings the node's ranges up to date with the pins under it.
fn Walk.narrow_to_children(edit self, tree: Tree) {
  proved require @is_sound(tree)
  claim @is_sound(tree) and @at == old @at and @can_share(tree, @plan[@at])
  claim is_narrower(@plan, old @plan) and if is_plan(tree.nodes, old @plan) { @plan == old @plan }
  claim every figures: List<i128> {
    if tree.agrees(figures) and (old self).allows(tree, figures) { @allows(tree, figures) }
  } by {
    total_is_in_sum(tree.nodes[@at].children, old @plan, figures)
  }

  if tree.nodes[@at].children.is_empty() { return }
  proof bounded_parts_fit(tree, @plan, @at)
  @narrow(tree, @sums[@at].range())
}

// Rules out the node's values that aren't in `limit`.
fn Walk.narrow(edit self, tree: Tree, limit: Range) {
  proved require @is_sound(tree), overlap(limit, @possible[@at]), @can_share(tree, limit)
  proved require limit.ends_by(entry_limit * branch_size(tree, @at))
  proved require limit.low <= max(entry_limit, @sums[@at].low)
  claim @is_sound(tree) and @at == old @at and @can_share(tree, @plan[@at])
  claim is_narrower(@plan, old @plan) and is_within(@plan[@at], limit)
  claim if is_within((old @plan)[@at], limit) { @plan == old @plan }
  claim every figures: List<i128> {
    if (old self).allows(tree, figures) and limit.has(figures[@at]) { @allows(tree, figures) }
  }

  spec before = self
  @possible[@at] = @possible[@at].intersection(limit) else panic("every pin had room")
  planned = @plan[@at].intersection(limit) else panic("what's possible is in the plan")
  if tree.nodes[@at].parent is some(parent) {
    proof split_ranges(tree.nodes[parent].children, @at, @plan)
    proof sum_is_a_range(all_but(tree.nodes[parent].children, @at), @plan)
    proof bounded_parts_fit(tree, @plan, parent)
    @sums[parent] = @sums[parent].without(@plan[@at]).plus(planned)
  }

  @plan[@at] = planned
  prove every other, node in tree.nodes { @sums[other].is_of(node.children, @plan) } by {
    one_part_changes(tree, before.plan, @plan, @at, other)
  }
}

// The claims above are written in terms of these definitions, which are never compiled.

pub spec fn Tree.has_rounded_entry(self) -> Bool {
  any node in @nodes { node.entry is :rounded(..) }
}

// Whether each rounded entry has the figure that was shown.
pub spec fn Tree.keeps_printed(self, figures: [i128]) -> Bool {
  every at, node in @nodes {
    if node.entry is :rounded(shown, _, _) { figure_at(figures, at) == shown }
  }
}

// Whether `figures` keeps each printed figure that `other` does.
pub spec fn Tree.keeps_as_much(self, figures: [i128], other: [i128]) -> Bool {
  every at, node in @nodes {
    if node.entry is :rounded(shown, _, _) and figure_at(other, at) == shown {
      figure_at(figures, at) == shown
    }
  }
}

// Whether `figures` is at least as near to each printed figure as `other` is.
pub spec fn Tree.is_as_near(self, figures: [i128], other: [i128]) -> Bool {
  every at, node in @nodes {
    if node.entry is :rounded(shown, _, _) {
      distance(figure_at(figures, at), shown) <= distance(figure_at(other, at), shown)
    }
  }
}

// Whether the two have the same figure for each rounded entry.
pub spec fn Tree.rounds_alike(self, figures: [i128], other: [i128]) -> Bool {
  every at, node in @nodes {
    if node.entry is :rounded(..) { figure_at(figures, at) == figure_at(other, at) }
  }
}

// These two say the same as a tree's, but of the printed figures that were set aside.
pub spec fn Audit.keeps_as_much(self, figures: [i128], other: [i128]) -> Bool {
  every at, printed in @printed_aside {
    if printed is some(shown) and figure_at(other, at) == shown { figure_at(figures, at) == shown }
  }
}

pub spec fn Audit.is_as_near(self, figures: [i128], other: [i128]) -> Bool {
  every at, printed in @printed_aside {
    if printed is some(shown) {
      distance(figure_at(figures, at), shown) <= distance(figure_at(other, at), shown)
    }
  }
}

spec fn distance(a: Int, b: Int) -> Int { max(a - b, b - a) }
