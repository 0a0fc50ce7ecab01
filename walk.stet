// Pins printed figures in a plan, by walking around the tree.
//
// Printed figures needn't add up, so they're pinned one at a time, each only if there's still room
// for it. Solving again after each would take too long. But a walk around the tree, which passes
// bounds down as it enters a branch and up as it leaves, always knows the range of the node it's
// at.

part of totals

// Narrows a plan to one figure for each node that has one in `printed`. The first walk pins those
// that can stay as shown, and the second pins the rest as near as they can be.
fn pin_every_figure(tree: Tree, stops: [Size], plan: [Range], printed: [Int?]) -> List<Range> {
  proved require is_tour(tree, stops), printed.size == tree.nodes.size
  proved require is_plan(tree.nodes, plan), is_bounded(tree, plan)
  claim is_plan(tree.nodes, result) and is_bounded(tree, result) and is_narrower(result, plan)
  claim if has_no_figure(printed) { result == plan }
  claim every at, shown in printed {
    if shown is not none { result[at].high == result[at].low }
  }

  claim every figures: List<i128> {
    if tree.agrees(figures)
        and is_in_plan(figures, plan)
        and is_no_worse(printed, figures, result, :shown) {
      every at, shown in printed {
        if shown is some(figure) and figures[at] == figure { result[at].low == figure }
      }
    }
  }

  claim every figures: List<i128> {
    if tree.agrees(figures)
        and is_in_plan(figures, plan)
        and is_no_worse(printed, figures, result, :nearest) {
      is_in_plan(figures, result)
    }
  }

  kept = pin_in_one_walk(tree, stops, plan, printed, :shown)
  pin_in_one_walk(tree, stops, kept, printed, :nearest)
}

// What a printed figure's node may be pinned to. Pinning to the nearest figure comes second, since
// it could take the room that a later one needs to stay as shown.
type Aim = shown | nearest

// Lists the stops on a walk that goes from the root down to each child in turn, and back up.
fn tour(tree: Tree) -> List<Size> {
  claim is_tour(tree, result)

  var stops: List<Size> = [0], at: Size = 0
  var unvisited: List<Size> = tree.nodes.map(node => node.children.size)
  loop {
    decreases (unvisited.sum(), at)
    invariant at < tree.nodes.size and is_route(tree, stops, at)
    invariant unvisited.size == tree.nodes.size
      and every other, node in tree.nodes { unvisited[other] <= node.children.size }
    invariant has_toured(tree, stops, unvisited, at)

    if unvisited[at] > 0 {
      children = tree.nodes[at].children
      child = children[children.size - unvisited[at]]
      unvisited[at] -= 1
      at = child
    } else {
      at = tree.nodes[at].parent else break
    }

    stops.push(at)
  }

  prove every other in 0..tree.nodes.size { stops.has(other) } by {
    tour_misses_nothing(tree, stops, unvisited, other)
  }

  stops
}

// Pins each node that has a printed figure, if it can meet the aim when the tour gets there.
fn pin_in_one_walk(
  tree: Tree,
  stops: [Size],
  plan: [Range],
  printed: [Int?],
  aim: Aim,
) -> List<Range> {
  proved require is_tour(tree, stops), printed.size == tree.nodes.size
  proved require is_plan(tree.nodes, plan), is_bounded(tree, plan)
  claim is_plan(tree.nodes, result) and is_bounded(tree, result) and is_narrower(result, plan)
  claim if has_no_figure(printed) { result == plan }
  claim if aim == :nearest {
    every at, shown in printed {
      if shown is not none { result[at].high == result[at].low }
    }
  }

  claim every figures: List<i128> {
    if tree.agrees(figures)
        and is_in_plan(figures, plan)
        and is_no_worse(printed, figures, result, aim) {
      is_in_plan(figures, result)
        and every at, shown in printed { is_settled(shown, result[at], figures[at], aim) }
    }
  }

  var walk = Walk.new(tree, plan)
  walk.pin(tree, printed, aim)
  for i in 1..stops.size {
    invariant walk.is_sound(tree) and walk.at == stops[i - 1] and is_narrower(walk.plan, plan)
    invariant if aim == :nearest { walk.has_pinned(tree, printed, stops[..i]) }
    invariant every figures: List<i128> {
      if tree.agrees(figures)
          and is_in_plan(figures, plan)
          and is_no_worse(printed, figures, walk.plan, aim) {
        walk.allows(tree, figures) and walk.has_settled(tree, printed, stops[..i], figures, aim)
      }
    }

    if stops[i] > walk.at {
      walk.go_down(tree, stops[i])
      walk.pin(tree, printed, aim)
    } else {
      walk.go_up(tree)
    }
  }

  walk.narrow_to_children(tree)
  take walk.plan
}

type Walk {
  at: Size,
  // What each node could be, going by the entries and pins in its branch. For `at` and the nodes
  // above it, the pins under them only count once the walk has left them.
  plan: List<Range>,
  // What each node's children add up to in `plan`.
  sums: List<Sum>,
  // What `at` and each node above it could be when the walk got there, going by the whole tree.
  possible: List<Range>,
}

fn Walk.new(tree: Tree, plan: [Range]) -> Walk {
  proved require is_plan(tree.nodes, plan), is_bounded(tree, plan)
  claim result.is_sound(tree) and result.at == 0 and result.plan == plan and result.possible == plan

  prove every at, node in tree.nodes { sum_fits(node.children, plan) } by {
    bounded_parts_fit(tree, plan, at)
  }

  sums = tree.nodes.map(node => sum_of(node.children, plan))
  Walk { at: 0, plan, sums, possible: plan }
}

fn Walk.pin(edit self, tree: Tree, printed: [Int?], aim: Aim) {
  proved require @is_sound(tree), @can_share(tree, @possible[@at]), printed.size == tree.nodes.size
  claim @is_sound(tree) and @at == old @at and is_narrower(@plan, old @plan)
  claim if printed[@at] is none {
    @plan == old @plan
  } else if aim == :nearest {
    @plan[@at].high == @plan[@at].low
  }

  claim every figures: List<i128> {
    if (old self).allows(tree, figures) and is_no_worse(printed, figures, @plan, aim) {
      @allows(tree, figures) and is_settled(printed[@at], @plan[@at], figures[@at], aim)
    }
  }

  shown = printed[@at] else return
  figure = @possible[@at].nearest_to(shown)
  if aim == :shown and figure != shown { return }
  proof bounded_parts_fit(tree, @plan, @at)
  @narrow(tree, Range { low: figure, high: figure })
}

fn Walk.go_down(edit self, tree: Tree, child: Size) {
  proved require @is_sound(tree), child < tree.nodes.size, tree.nodes[child].parent == @at
  claim @is_sound(tree) and @at == child and @can_share(tree, @possible[child])
  claim @plan == old @plan
  claim every figures: List<i128> {
    if tree.agrees(figures) and (old self).allows(tree, figures) { @allows(tree, figures) }
  } by {
    total_is_in_sum(all_but(tree.nodes[old @at].children, child), @plan, figures)
    split_figures(tree.nodes[old @at].children, child, figures)
  }

  proof split_ranges(tree.nodes[@at].children, child, @plan)
  proof sum_is_a_range(all_but(tree.nodes[@at].children, child), @plan)
  siblings = @sums[@at].without(@plan[child]).range()
  left = @possible[@at].minus(siblings) else panic("a parent has room for its children")
  @possible[child] = @plan[child].intersection(left) else panic("a child fits its parent")
  @at = child
}

fn Walk.go_up(edit self, tree: Tree) {
  proved require @is_sound(tree), @at > 0
  claim @is_sound(tree) and tree.nodes[old @at].parent == @at and is_narrower(@plan, old @plan)
  claim if is_plan(tree.nodes, old @plan) { @plan == old @plan }
  claim every figures: List<i128> {
    if tree.agrees(figures) and (old self).allows(tree, figures) { @allows(tree, figures) }
  }

  @narrow_to_children(tree)
  parent = tree.nodes[@at].parent else panic("a tour doesn't go above the root")
  proof split_ranges(tree.nodes[parent].children, @at, @plan)
  @at = parent
}

// Brings the node's ranges up to date with the pins under it.
fn Walk.narrow_to_children(edit self, tree: Tree) {
  proved require @is_sound(tree)
  claim @is_sound(tree) and @at == old @at and @can_share(tree, @plan[@at])
  claim is_narrower(@plan, old @plan) and if is_plan(tree.nodes, old @plan) { @plan == old @plan }
  claim every figures: List<i128> {
    if tree.agrees(figures) and (old self).allows(tree, figures) { @allows(tree, figures) }
  } by {
    total_is_in_sum(tree.nodes[@at].children, old @plan, figures)
  }

  if tree.nodes[@at].children.is_empty() { return }
  proof bounded_parts_fit(tree, @plan, @at)
  @narrow(tree, @sums[@at].range())
}

// Rules out the node's values that aren't in `limit`.
fn Walk.narrow(edit self, tree: Tree, limit: Range) {
  proved require @is_sound(tree), overlap(limit, @possible[@at]), @can_share(tree, limit)
  proved require limit.ends_by(entry_limit * branch_size(tree, @at))
  proved require limit.low <= max(entry_limit, @sums[@at].low)
  claim @is_sound(tree) and @at == old @at and @can_share(tree, @plan[@at])
  claim is_narrower(@plan, old @plan) and is_within(@plan[@at], limit)
  claim if is_within((old @plan)[@at], limit) { @plan == old @plan }
  claim every figures: List<i128> {
    if (old self).allows(tree, figures) and limit.has(figures[@at]) { @allows(tree, figures) }
  }

  spec before = self
  @possible[@at] = @possible[@at].intersection(limit) else panic("every pin had room")
  planned = @plan[@at].intersection(limit) else panic("what's possible is in the plan")
  if tree.nodes[@at].parent is some(parent) {
    proof split_ranges(tree.nodes[parent].children, @at, @plan)
    proof sum_is_a_range(all_but(tree.nodes[parent].children, @at), @plan)
    proof bounded_parts_fit(tree, @plan, parent)
    @sums[parent] = @sums[parent].without(@plan[@at]).plus(planned)
  }

  @plan[@at] = planned
  prove every other, node in tree.nodes { @sums[other].is_of(node.children, @plan) } by {
    one_part_changes(tree, before.plan, @plan, @at, other)
  }
}
