// Produces a filling that keeps the figures that were printed for rounded entries.
//
// Printed figures needn't add up, so they're pinned one at a time, each only if there's still room
// for it. Solving again after each would take too long. But a walk around the tree, which passes
// bounds down as it enters a branch and up as it leaves, always knows the range of the node it's
// at.

part of totals

// Returns a consistent filling for publishing, in which each rounded entry has the figure that was
// shown. The other nodes are filled in as `filling` does it.
//
// If the printed figures can't all be kept, totals come before their parts, and earlier children
// before later ones. Those that have to move stay as near as they then can.
pub fn Solution.filling_as_printed(self) -> Filling {
  stops = tour(@tree)
  kept = pin_printed(@tree, stops, @below, :shown)
  Filling { items: fill(@tree, pin_printed(@tree, stops, kept, :nearest)) }
}

// What a rounded entry may be pinned to. Pinning to the nearest figure comes second, since it could
// take the room that a later entry needs to stay as shown.
type Aim = shown | nearest

// Lists the stops on a walk that goes from the root down to each child in turn, and back up.
fn tour(tree: Tree) -> List<Size> {
  var stops: List<Size> = [0], entered = List.filled(tree.nodes.size, 0), at: Size = 0
  loop {
    if tree.nodes[at].children.get(entered[at]) is some(child) {
      entered[at] += 1
      at = child
    } else {
      at = tree.nodes[at].parent else return stops
    }

    stops.push(at)
  }
}

// Narrows a plan to one figure for each rounded entry that has room for it when the tour gets
// there.
fn pin_printed(tree: Tree, stops: [Size], take plan: List<Range>, aim: Aim) -> List<Range> {
  var walk = Walk.new(tree, plan)
  walk.pin(tree, aim)
  for stop in stops[1..] {
    if stop > walk.at {
      walk.go_down(stop)
      walk.pin(tree, aim)
    } else {
      walk.go_up(tree)
    }
  }

  walk.pass_up(tree)
  take walk.plan
}

type Walk {
  at: Size,
  // What each node could be, going by the entries and pins in its branch. For `at` and the nodes
  // above it, the pins under them only count once the walk has left them.
  plan: List<Range>,
  // What each node's children add up to in `plan`.
  sums: List<Sum>,
  // What `at` and each node above it could be when the walk got there, going by the whole tree.
  possible: List<Range>,
}

fn Walk.new(tree: Tree, take plan: List<Range>) -> Walk {
  sums = tree.nodes.map(node => sum_of(node.children, plan))
  Walk { at: 0, plan, sums, possible: plan }
}

fn Walk.pin(edit self, tree: Tree, aim: Aim) {
  :rounded(shown, _, _) = tree.nodes[@at].entry else return
  figure = @possible[@at].nearest_to(shown)
  if aim == :shown and figure != shown { return }
  pinned = Range { low: figure, high: figure }
  @possible[@at] = pinned
  @narrow(tree, pinned)
}

fn Walk.go_down(edit self, child: Size) {
  siblings = @sums[@at].without(@plan[child]).range()
  left = @possible[@at].minus(siblings) else panic("a parent has room for its children")
  @possible[child] = @plan[child].intersection(left) else panic("a child fits its parent")
  @at = child
}

fn Walk.go_up(edit self, tree: Tree) {
  @pass_up(tree)
  @at = tree.nodes[@at].parent else panic("a tour doesn't go above the root")
}

// Brings the node's range in the plan up to date with the pins under it.
fn Walk.pass_up(edit self, tree: Tree) {
  if tree.nodes[@at].children.is_empty() { return }
  range = @plan[@at].intersection(@sums[@at].range()) else panic("every pin had room")
  @narrow(tree, range)
}

fn Walk.narrow(edit self, tree: Tree, range: Range) {
  if tree.nodes[@at].parent is some(parent) {
    @sums[parent] = @sums[parent].without(@plan[@at]).plus(range)
  }

  @plan[@at] = range
}
