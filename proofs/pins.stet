// Why no filling does better by the printed figures. One that does as well at every pin is never
// ruled out by the walk, which comes to every node, and so pins each figure that this one keeps.

part of totals

// Whether each child that's been visited is a stop, and had its own visited before it was left.
spec fn has_toured(tree: Tree, stops: [Size], unvisited: [Size], at: Int) -> Bool {
  unvisited.size == tree.nodes.size and every parent, node in tree.nodes {
    every position, child in node.children {
      if position < node.children.size - unvisited[parent] {
        stops.has(child) and (unvisited[child] == 0 or in_branch(tree, at, child) == 1)
      }
    }
  }
}

proof fn tour_misses_nothing(tree: Tree, stops: [Size], unvisited: [Size], at: Size) {
  require has_toured(tree, stops, unvisited, 0), stops.has(0), unvisited[0] == 0
  require at < tree.nodes.size
  decreases at
  claim stops.has(at) and unvisited[at] == 0

  if tree.nodes[at].parent is some(parent) { tour_misses_nothing(tree, stops, unvisited, parent) }
}

spec fn is_narrower(plan: [Range], before: [Range]) -> Bool {
  plan.size == before.size and every at in 0..plan.size { is_within(plan[at], before[at]) }
}

spec fn has_no_figure(printed: [Int?]) -> Bool {
  every shown in printed { shown is none }
}

spec fn low_ends(plan: [Range]) -> [i128] { plan.map(range => range.low) }

// Whether the figures are as near to what was printed as the plan is, wherever it's met the aim.
spec fn is_no_worse(printed: [Int?], figures: [i128], plan: [Range], aim: Aim) -> Bool {
  figures.size == printed.size and plan.size == printed.size and every at in 0..printed.size {
    if printed[at] is some(shown)
        and plan[at].high == plan[at].low
        and (aim == :nearest or plan[at].low == shown) {
      distance(figures[at], shown) <= distance(plan[at].low, shown)
    }
  }
}

// Whether the node has been pinned, if it has a printed figure and `figure` would meet the aim.
spec fn is_settled(printed: Int?, planned: Range, figure: Int, aim: Aim) -> Bool {
  if printed is some(shown) and (aim == :nearest or figure == shown) { planned.high == planned.low }
}

// Whether nothing that the walk has worked out rules these figures out.
spec fn Walk.allows(self, tree: Tree, figures: [i128]) -> Bool {
  @is_in(tree) and is_in_plan(figures, @plan) and every at in 0..figures.size {
    if @is_inside(tree, at) { @possible[at].has(figures[at]) }
  }
}

spec fn Walk.has_settled(
  self,
  tree: Tree,
  printed: [Int?],
  stops: [Size],
  figures: [i128],
  aim: Aim,
) -> Bool {
  require @is_in(tree), figures.size == tree.nodes.size, printed.size == figures.size

  every at, shown in printed {
    if stops.has(at) or @is_inside(tree, at) { is_settled(shown, @plan[at], figures[at], aim) }
  }
}

spec fn Walk.has_pinned(self, tree: Tree, printed: [Int?], stops: [Size]) -> Bool {
  require @is_in(tree), printed.size == tree.nodes.size

  every at, shown in printed {
    if shown is not none and (stops.has(at) or @is_inside(tree, at)) {
      @plan[at].high == @plan[at].low
    }
  }
}
