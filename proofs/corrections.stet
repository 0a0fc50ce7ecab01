// Why a correction holds just the figures that its node could have, if only its entry were wrong.

part of totals

// Whether `found` is what a parent in both `around` and `stated` can leave after the siblings.
spec fn is_left(
  found: Range?,
  around: Range?,
  stated: Range,
  siblings: [Size],
  below: [Range],
) -> Bool {
  opaque

  room = around?.intersection(stated) else return found is none
  if room.high is some(top) and top < lows(siblings, below) { return found is none }
  range = found else return false
  range.low
      == (if unbounded(siblings, below) > 0 {
        0
      } else {
        max(room.low - highs(siblings, below), 0)
      })
    and if room.high is some(top) {
      range.high is some(high) and high == top - lows(siblings, below)
    } else {
      range.high is none
    }
}

// Whether `outside` is complete for `top` and for these nodes.
spec fn is_passed_down_along(
  tree: Tree,
  below: [Range],
  top: Size,
  top_range: Range,
  nodes: [Size],
  outside: Map<Size, Range>,
) -> Bool {
  outside.get(top) == top_range and every at in nodes {
    at < tree.nodes.size
      and tree.nodes[at].parent is some(parent)
      and is_left(
        outside.get(at),
        outside.get(parent),
        tree.nodes[parent].stated,
        all_but(tree.nodes[parent].children, at),
        below,
      )
  }
}

// `below` still holds a node's figure if the wrong entry is outside its branch.
proof fn below_holds_other_figure(
  tree: Tree,
  below: [Range],
  wrong: Size,
  figures: [i128],
  at: Size,
) {
  require at < tree.nodes.size, wrong < tree.nodes.size, is_passed_up_from(tree.nodes, below, at)
  require tree.agrees_except(wrong, figures), in_branch(tree, wrong, at) == 0
  decreases tree.nodes.size - at
  claim below[at].has(figures[at])

  children = tree.nodes[at].children
  branch_splits(tree, wrong, at)
  prove every child in children { below[child].has(figures[child]) } by {
    below_holds_other_figure(tree, below, wrong, figures, child)
  }

  total_is_in_sum(children, below, figures)
}

// A node that's in one child's branch is in its parent's, and in no sibling's.
proof fn is_in_one_branch(tree: Tree, node: Size, parent: Size, at: Size) {
  require node < tree.nodes.size,
    at < tree.nodes.size,
    tree.nodes[at].parent == parent,
    in_branch(tree, node, at) == 1
  claim in_branch(tree, node, parent) == 1
  claim every sibling in all_but(tree.nodes[parent].children, at) {
    in_branch(tree, node, sibling) == 0
  }

  // The node is in just one of the children's branches,
  branch_splits(tree, node, parent)

  // and that one is taken.
  split_off(tree.nodes[parent].children, at, part => in_branch(tree, node, part))
}

proof fn outside_holds_figure(
  tree: Tree,
  below: [Range],
  paths: Paths,
  top_range: Range,
  outside: Map<Size, Range>,
  wrong: Size,
  figures: [i128],
  at: Size,
) {
  require paths.are_in(tree), is_passed_up_from(tree.nodes, below, paths.top + 1)
  require is_passed_down_along(tree, below, paths.top, top_range, paths.nodes, outside)
  require wrong < tree.nodes.size,
    tree.agrees_except(wrong, figures),
    top_range.has(figures[paths.top])
  require at == paths.top or paths.nodes.has(at), in_branch(tree, wrong, at) == 1
  decreases at
  claim outside.get(at) is some(range) and range.has(figures[at])

  if at != paths.top and tree.nodes[at].parent is some(parent) {
    siblings = all_but(tree.nodes[parent].children, at)
    is_in_one_branch(tree, wrong, parent, at)
    outside_holds_figure(tree, below, paths, top_range, outside, wrong, figures, parent)
    prove every sibling in siblings { below[sibling].has(figures[sibling]) } by {
      below_holds_other_figure(tree, below, wrong, figures, sibling)
    }

    total_is_in_sum(siblings, below, figures)
    split_figures(tree.nodes[parent].children, at, figures)
  }
}

proof fn figure_is_allowed(
  contradiction: Contradiction,
  trial: Tree,
  below: [Range],
  rest: Solution,
  paths: Paths,
  outside: Map<Size, Range>,
  id: Id,
  figures: List<i128>,
) {
  require is_trial_of(contradiction, trial, below, rest, paths), contradiction.cites(Int(id))
  require is_passed_down_along(
    trial,
    below,
    paths.top,
    rest.ranges[paths.top],
    paths.nodes,
    outside,
  )
  require trial.agrees_without(rest.tree, contradiction, id, figures)
  claim outside.get(Int(id)) is some(around) and around.has(figures[Int(id)])
  claim trial.nodes[id].children.is_empty()
    or can_add_up_to(trial.nodes[id].children, below, figures[Int(id)])

  wrong = Int(id)
  range_holds_figure(rest, figures, paths.top)
  outside_holds_figure(trial, below, paths, rest.ranges[paths.top], outside, wrong, figures, wrong)
  prove every child in trial.nodes[id].children { below[child].has(figures[child]) } by {
    below_holds_other_figure(trial, below, wrong, figures, child)
  }

  total_is_in_sum(trial.nodes[id].children, below, figures)
}
