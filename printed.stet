// Produces fillings that keep the figures that were printed.
//
// A printed figure is what an exact or a rounded entry shows. Any consistent filling has the exact
// ones, so a solution only has to pin the rounded ones. An audit then pins those that it set aside,
// of either kind.

part of totals

// Returns a consistent filling for publishing, in which each rounded entry has the figure that was
// shown. The other nodes are filled in as `filling` does it.
//
// If the printed figures can't all be kept, totals come before their parts, and earlier children
// before later ones. Those that have to move stay as near as they then can.
pub fn Solution.filling_as_printed(self) -> Filling {
  claim @tree.agrees(result.items)
  claim every figures: List<i128> {
    if @tree.agrees(figures) and @tree.keeps_rounded(figures) { @tree.keeps_rounded(result.items) }
  }

  claim if not @tree.has_rounded_entry() { result.items == @filling().items }

  // No filling keeps another printed figure without giving up one that this keeps.
  claim every figures: List<i128> {
    if @tree.agrees(figures) and @tree.keeps_as_much(figures, result.items) {
      @tree.keeps_as_much(result.items, figures)
    }
  }

  // Nor does any bring one nearer without taking another farther. Of those that tie with it, this
  // has the least total and favors earlier children.
  claim every figures: List<i128> {
    if @tree.agrees(figures) and @tree.is_as_near(figures, result.items) {
      @tree.is_as_near(result.items, figures)
        and result[@tree.root()] <= figures[0]
        and @tree.favors_earlier_children(result.items, figures)
    }
  }

  plan = @pin_rounded_entries(tour(@tree))
  items = fill(@tree, plan)
  prove every figures: List<i128> {
    if @tree.agrees(figures) and @tree.is_as_near(figures, items) {
      is_in_plan(figures, plan)
        and @tree.is_as_near(items, figures)
        and @tree.favors_earlier_children(items, figures)
    }
  } by {
    greedy_favors_earlier(@tree, plan, items, figures)
  }

  Filling { items }
}

// Returns a filling for publishing, which agrees with every entry that wasn't set aside, and gives
// the rounded ones the figures that the solution's filling for publishing does.
//
// The exact and rounded entries that were set aside then keep their figures where they still can,
// in the same order. Those that have to move stay as near as they then can.
pub fn Audit.filling_as_printed(self) -> Filling {
  spec tree = @solution.tree

  claim tree.agrees(result.items)
  claim tree.rounds_alike(result.items, @solution.filling_as_printed().items)
  claim if @findings.is_empty() { result.items == @solution.filling_as_printed().items }

  // No such filling keeps another figure that was set aside without giving up one that this keeps.
  claim every figures: List<i128> {
    if tree.agrees(figures)
        and tree.rounds_alike(figures, result.items)
        and @keeps_as_much(figures, result.items) {
      @keeps_as_much(result.items, figures)
    }
  }

  // Nor does any bring one nearer without taking another farther. Of those that tie with it, this
  // has the least total and favors earlier children.
  claim every figures: List<i128> {
    if tree.agrees(figures)
        and tree.rounds_alike(figures, result.items)
        and @is_as_near(figures, result.items) {
      @is_as_near(result.items, figures)
        and result[tree.root()] <= figures[0]
        and tree.favors_earlier_children(result.items, figures)
    }
  }

  stops = tour(@solution.tree)
  rounded = @solution.pin_rounded_entries(stops)
  plan = pin_every_figure(@solution.tree, stops, rounded, @printed_aside)
  items = fill(@solution.tree, plan)
  prove every figures: List<i128> {
    if tree.agrees(figures) and tree.rounds_alike(figures, items) { is_in_plan(figures, rounded) }
  }

  prove every figures: List<i128> {
    if tree.agrees(figures) and tree.rounds_alike(figures, items) and @is_as_near(figures, items) {
      is_in_plan(figures, plan)
        and @is_as_near(items, figures)
        and tree.favors_earlier_children(items, figures)
    }
  } by {
    greedy_favors_earlier(tree, plan, items, figures)
  }

  Filling { items }
}

// Narrows `below` to one figure for each rounded entry.
fn Solution.pin_rounded_entries(self, stops: [Size]) -> List<Range> {
  proved require is_tour(@tree, stops)
  claim is_plan(@tree.nodes, result) and is_bounded(@tree, result)
  claim if not @tree.has_rounded_entry() { result == @below }
  claim every at, node in @tree.nodes {
    if node.entry is :rounded(..) { result[at].high == result[at].low }
  }

  claim every figures: List<i128> {
    if @tree.agrees(figures) and @tree.keeps_as_much(figures, low_ends(result)) {
      @tree.keeps_as_much(low_ends(result), figures)
    }
  }

  claim every figures: List<i128> {
    if @tree.agrees(figures) and @tree.is_as_near(figures, low_ends(result)) {
      is_in_plan(figures, result)
    }
  }

  proof below_is_bounded(@tree, @below)
  prove every figures: List<i128> {
    if @tree.agrees(figures) { is_in_plan(figures, @below) }
  } by {
    below_holds_figures(@tree, @below, figures)
  }

  rounded =
    @tree.nodes.map(node => if node.entry is :rounded(shown, _, _) { some(shown) } else { none })
  pin_every_figure(@tree, stops, @below, rounded)
}

// The claims above are written in terms of these definitions, which are never compiled.

pub spec fn Tree.has_rounded_entry(self) -> Bool {
  any node in @nodes { node.entry is :rounded(..) }
}

// Whether each rounded entry has the figure that was shown.
pub spec fn Tree.keeps_rounded(self, figures: [i128]) -> Bool {
  every at, node in @nodes {
    if node.entry is :rounded(shown, _, _) { figure_at(figures, at) == shown }
  }
}

// Another name for `keeps_rounded`, which callers' claims may use.
pub spec fn Tree.keeps_printed(self, figures: [i128]) -> Bool { @keeps_rounded(figures) }

// Whether `figures` keeps each rounded entry's figure that `other` does.
pub spec fn Tree.keeps_as_much(self, figures: [i128], other: [i128]) -> Bool {
  every at, node in @nodes {
    if node.entry is :rounded(shown, _, _) and figure_at(other, at) == shown {
      figure_at(figures, at) == shown
    }
  }
}

// Whether `figures` is at least as near to each rounded entry's figure as `other` is.
pub spec fn Tree.is_as_near(self, figures: [i128], other: [i128]) -> Bool {
  every at, node in @nodes {
    if node.entry is :rounded(shown, _, _) {
      distance(figure_at(figures, at), shown) <= distance(figure_at(other, at), shown)
    }
  }
}

// Whether the two have the same figure for each rounded entry.
pub spec fn Tree.rounds_alike(self, figures: [i128], other: [i128]) -> Bool {
  every at, node in @nodes {
    if node.entry is :rounded(..) { figure_at(figures, at) == figure_at(other, at) }
  }
}

// These two say the same as a tree's, but of the printed figures that were set aside.
pub spec fn Audit.keeps_as_much(self, figures: [i128], other: [i128]) -> Bool {
  every at, printed in @printed_aside {
    if printed is some(shown) and figure_at(other, at) == shown { figure_at(figures, at) == shown }
  }
}

pub spec fn Audit.is_as_near(self, figures: [i128], other: [i128]) -> Bool {
  every at, printed in @printed_aside {
    if printed is some(shown) {
      distance(figure_at(figures, at), shown) <= distance(figure_at(other, at), shown)
    }
  }
}

spec fn distance(a: Int, b: Int) -> Int { max(a - b, b - a) }
