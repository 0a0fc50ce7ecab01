// Produces a filling that keeps the figures that were printed for rounded entries.
//
// Printed figures needn't add up, so they're pinned one at a time, each only if there's still room
// for it. Solving again after each would take too long. But a walk around the tree, which passes
// bounds down as it enters a branch and up as it leaves, always knows the range of the node it's
// at.

part of totals

// Returns a consistent filling for publishing, in which each rounded entry has the figure that was
// shown. The other nodes are filled in as `filling` does it.
//
// If the printed figures can't all be kept, totals come before their parts, and earlier children
// before later ones. Those that have to move stay as near as they then can.
pub fn Solution.filling_as_printed(self) -> Filling {
  claim @tree.agrees(result.items)

  proof below_is_bounded(@tree, @below)
  stops = tour(@tree)
  kept = pin_printed(@tree, stops, @below, :shown)
  Filling { items: fill(@tree, pin_printed(@tree, stops, kept, :nearest)) }
}

// What a rounded entry may be pinned to. Pinning to the nearest figure comes second, since it could
// take the room that a later entry needs to stay as shown.
type Aim = shown | nearest

// Lists the stops on a walk that goes from the root down to each child in turn, and back up.
fn tour(tree: Tree) -> List<Size> {
  claim is_route(tree, result, 0)

  var stops: List<Size> = [0], at: Size = 0
  var unvisited: List<Size> = tree.nodes.map(node => node.children.size)
  loop {
    decreases (unvisited.sum(), at)
    invariant at < tree.nodes.size and is_route(tree, stops, at)
    invariant unvisited.size == tree.nodes.size
      and every other, node in tree.nodes { unvisited[other] <= node.children.size }

    if unvisited[at] > 0 {
      children = tree.nodes[at].children
      child = children[children.size - unvisited[at]]
      unvisited[at] -= 1
      at = child
    } else {
      at = tree.nodes[at].parent else return stops
    }

    stops.push(at)
  }
}

// Narrows a plan to one figure for each rounded entry that has room for it when the tour gets
// there.
fn pin_printed(tree: Tree, stops: [Size], plan: [Range], aim: Aim) -> List<Range> {
  proved require is_route(tree, stops, 0), is_plan(tree.nodes, plan), is_bounded(tree, plan)
  claim is_plan(tree.nodes, result) and is_bounded(tree, result)

  var walk = Walk.new(tree, plan)
  walk.pin(tree, aim)
  for i in 1..stops.size {
    invariant walk.is_sound(tree) and walk.at == stops[i - 1]

    if stops[i] > walk.at {
      walk.go_down(tree, stops[i])
      walk.pin(tree, aim)
    } else {
      walk.go_up(tree)
    }
  }

  walk.pass_up(tree)
  take walk.plan
}

type Walk {
  at: Size,
  // What each node could be, going by the entries and pins in its branch. For `at` and the nodes
  // above it, the pins under them only count once the walk has left them.
  plan: List<Range>,
  // What each node's children add up to in `plan`.
  sums: List<Sum>,
  // What `at` and each node above it could be when the walk got there, going by the whole tree.
  possible: List<Range>,
}

fn Walk.new(tree: Tree, plan: [Range]) -> Walk {
  proved require is_plan(tree.nodes, plan), is_bounded(tree, plan)
  claim result.is_sound(tree) and result.at == 0

  prove every at, node in tree.nodes { sum_fits(node.children, plan) } by {
    bounded_parts_fit(tree, plan, at)
  }

  proof sum_is_a_range(tree.nodes[0].children, plan)
  sums = tree.nodes.map(node => sum_of(node.children, plan))
  Walk { at: 0, plan, sums, possible: plan }
}

fn Walk.pin(edit self, tree: Tree, aim: Aim) {
  proved require @is_sound(tree), @can_share(tree, @possible[@at])
  claim @is_sound(tree) and @at == old @at

  :rounded(shown, _, _) = tree.nodes[@at].entry else return
  figure = @possible[@at].nearest_to(shown)
  if aim == :shown and figure != shown { return }
  proof rounded_is_limited(tree.nodes[@at], figure)
  proof children_are_smaller(tree, @at)
  @narrow(tree, Range { low: figure, high: figure })
}

fn Walk.go_down(edit self, tree: Tree, child: Size) {
  proved require @is_sound(tree), child < tree.nodes.size, tree.nodes[child].parent == @at
  claim @is_sound(tree) and @at == child and @can_share(tree, @possible[child])

  proof split_ranges(tree.nodes[@at].children, child, @plan)
  proof sum_is_a_range(all_but(tree.nodes[@at].children, child), @plan)
  proof sum_is_a_range(tree.nodes[child].children, @plan)
  siblings = @sums[@at].without(@plan[child]).range()
  left = @possible[@at].minus(siblings) else panic("a parent has room for its children")
  @possible[child] = @plan[child].intersection(left) else panic("a child fits its parent")
  @at = child
}

fn Walk.go_up(edit self, tree: Tree) {
  proved require @is_sound(tree), @at > 0
  claim @is_sound(tree) and tree.nodes[old @at].parent == @at

  @pass_up(tree)
  parent = tree.nodes[@at].parent else panic("a tour doesn't go above the root")
  proof split_ranges(tree.nodes[parent].children, @at, @plan)
  proof sum_is_a_range(all_but(tree.nodes[parent].children, @at), @plan)
  @at = parent
}

// Brings the node's ranges up to date with the pins under it.
fn Walk.pass_up(edit self, tree: Tree) {
  proved require @is_sound(tree)
  claim @is_sound(tree) and @at == old @at and @can_share(tree, @plan[@at])

  if tree.nodes[@at].children.is_empty() { return }
  proof sum_is_a_range(tree.nodes[@at].children, @plan)
  proof bounded_parts_fit(tree, @plan, @at)
  @narrow(tree, @sums[@at].range())
}

// Rules out the node's values that aren't in `limit`.
fn Walk.narrow(edit self, tree: Tree, limit: Range) {
  proved require @is_sound(tree), overlap(limit, @possible[@at]), @can_share(tree, limit)
  proved require limit.ends_by(entry_limit * branch_size(tree, @at))
  claim @is_sound(tree) and @at == old @at and @can_share(tree, @plan[@at])

  spec before = self
  @possible[@at] = @possible[@at].intersection(limit) else panic("every pin had room")
  planned = @plan[@at].intersection(limit) else panic("what's possible is in the plan")
  if tree.nodes[@at].parent is some(parent) {
    proof split_ranges(tree.nodes[parent].children, @at, @plan)
    proof sum_is_a_range(all_but(tree.nodes[parent].children, @at), @plan)
    proof bounded_parts_fit(tree, @plan, parent)
    @sums[parent] = @sums[parent].without(@plan[@at]).plus(planned)
  }

  @plan[@at] = planned
  prove every other, node in tree.nodes { @sums[other].is_of(node.children, @plan) } by {
    one_part_changes(tree, before.plan, @plan, @at, other)
  }
}
