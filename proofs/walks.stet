// Why a walk that pins printed figures always leaves a plan that can be filled in.

part of totals

// Whether the stops lead from the root to `end`, each time to a parent or a child.
spec fn is_route(tree: Tree, stops: [Size], end: Int) -> Bool {
  stops.size > 0
    and stops[0] == 0
    and stops[stops.size - 1] == end
    and (every stop in stops { stop < tree.nodes.size })
    and every i in 1..stops.size {
      tree.nodes[stops[i]].parent == stops[i - 1] or tree.nodes[stops[i - 1]].parent == stops[i]
    }
}

spec fn is_tour(tree: Tree, stops: [Size]) -> Bool {
  is_route(tree, stops, 0) and every at in 0..tree.nodes.size { stops.has(at) }
}

// Whether the plan's ranges are small enough to be added up. A node may be pinned to its low end,
// so that's only larger than an entry can be if its children come to as much.
spec fn is_bounded(tree: Tree, plan: [Range]) -> Bool {
  plan.size == tree.nodes.size
    and (every at in 0..plan.size { plan[at].ends_by(entry_limit * branch_size(tree, at)) })
    and every at, node in tree.nodes { plan[at].low <= max(entry_limit, lows(node.children, plan)) }
}

proof fn below_is_bounded(tree: Tree, below: [Range]) {
  require is_passed_up_from(tree.nodes, below, 0)
  claim is_bounded(tree, below)

  prove every at in 0..below.size { below[at].ends_by(entry_limit * branch_size(tree, at)) } by {
    below_fits(tree, below, at)
  }
}

proof fn bounded_parts_fit(tree: Tree, plan: [Range], at: Size) {
  require is_bounded(tree, plan), at < tree.nodes.size
  claim lows(tree.nodes[at].children, plan) <= entry_limit * branch_size(tree, at)
  claim highs(tree.nodes[at].children, plan) <= entry_limit * branch_size(tree, at)
  claim unbounded(tree.nodes[at].children, plan) <= tree.nodes[at].children.size
  claim sum_fits(tree.nodes[at].children, plan) and branch_size(tree, at) >= 1

  parts_fit(tree, plan, tree.nodes[at].children)
  children_are_smaller(tree, at)
}

// Changing one node's range only changes its parent's sum, and by just that much.
proof fn one_part_changes(tree: Tree, before: [Range], after: [Range], at: Size, total: Size) {
  require before.size == tree.nodes.size, after.size == before.size
  require at < before.size, total < before.size
  require every other in 0..before.size { other == at or after[other] == before[other] }

  spec parts = tree.nodes[total].children

  claim if tree.nodes[at].parent == total {
    lows(parts, after) - low_at(after, at) == lows(parts, before) - low_at(before, at)
      and highs(parts, after) - high_at(after, at) == highs(parts, before) - high_at(before, at)
      and unbounded(parts, after) - unbounded_at(after, at)
        == unbounded(parts, before) - unbounded_at(before, at)
  } else {
    lows(parts, after) == lows(parts, before)
      and highs(parts, after) == highs(parts, before)
      and unbounded(parts, after) == unbounded(parts, before)
  }

  if tree.nodes[at].parent == total {
    split_ranges(parts, at, before)
    split_ranges(parts, at, after)
    same_ranges(all_but(parts, at), before, after)
  }
}

spec fn overlap(a: Range, b: Range) -> Bool {
  a.low <= (b.high else a.low) and b.low <= (a.high else b.low)
}

spec fn Sum.has_all(self, range: Range) -> Bool {
  @low <= range.low and (@unbounded > 0 or (range.high is some(high) and high <= @finite_high))
}

spec fn Sum.has_any(self, range: Range) -> Bool {
  @low <= (range.high else @low) and (@unbounded > 0 or range.low <= @finite_high)
}

// Whether the other parts of this sum can make up any value in `possible` to one in `parent`.
spec fn Sum.leaves_room(self, planned: Range, possible: Range, parent: Range) -> Bool {
  (if parent.high is some(top) {
    possible.high is some(high) and high + @low - planned.low <= top
  })
    and if @unbounded == (if planned.high is none { 1 } else { 0 }) {
      possible.low + @finite_high - (planned.high else 0) >= parent.low
    }
}

spec fn Walk.is_in(self, tree: Tree) -> Bool {
  @at < tree.nodes.size
    and @plan.size == tree.nodes.size
    and @sums.size == tree.nodes.size
    and @possible.size == tree.nodes.size
}

// Whether the walk is at this node, or under it.
spec fn Walk.is_inside(self, tree: Tree, node: Int) -> Bool { in_branch(tree, @at, node) == 1 }

// Whether the children of the node that the walk is at can add up to every value in the range.
spec fn Walk.can_share(self, tree: Tree, range: Range) -> Bool {
  require @is_in(tree)

  tree.nodes[@at].children.is_empty() or @sums[@at].has_all(range)
}

// The branches that the walk is outside of have a plan. Some value that's possible where it is can
// be shared out, and each such value leaves one that's possible for the node above, and so on up.
spec fn Walk.is_sound(self, tree: Tree) -> Bool {
  @is_in(tree)
    and is_bounded(tree, @plan)
    and (every at, node in tree.nodes { @sums[at].is_of(node.children, @plan) })
    and (every at, node in tree.nodes { is_within(@plan[at], node.stated) })
    and (every at, node in tree.nodes {
      if @is_inside(tree, at) {
        is_within(@possible[at], @plan[at])
          and @possible[at].low <= max(entry_limit, @sums[at].low)
          and if node.parent is some(parent) {
            @sums[parent].leaves_room(@plan[at], @possible[at], @possible[parent])
          }
      } else {
        node.children.is_empty() or @sums[at].has_all(@plan[at])
      }
    })
    and (tree.nodes[@at].children.is_empty() or @sums[@at].has_any(@possible[@at]))
}
