// Produces complete sets of figures that agree with every entry.

part of totals

// A figure for every node, read as `filling[id]`.
pub type Filling = SideTable<Id, i128>

// Returns one consistent filling. It isn't an estimate: the grand total is as small as it can be,
// and where there's a choice, earlier children get as much as they can.
pub fn Solution.filling(self) -> Filling {
  claim @tree.agrees(result.items)
  claim every figures: List<i128> {
    if @tree.agrees(figures) { result[@tree.root()] <= figures[0] }
  } by {
    below_holds_figure(@tree, @below, figures, 0)
  }

  claim every figures: List<i128> {
    if @tree.agrees(figures) { @tree.favors_earlier_children(result.items, figures) }
  } by {
    greedy_favors_earlier(@tree, @below, result.items, figures)
  }

  Filling { items: fill(@tree, @below) }
}

// Returns a consistent filling in which a node is at one end of its range. Returns none for the
// high end of a range that has no upper limit.
pub fn Solution.filling_at(self, id: Id, side: Side) -> Filling? {
  require Int(id) < @tree.size()
  claim (result is none) == (@range(id).end(side) is none)
  claim if result is some(filling) {
    @tree.agrees(filling.items) and @range(id).end(side) == filling[id]
  }

  proof range_fits(self, Int(id))
  Filling { items: fill(@tree, @pinned(Int(id), try @range(id).end(side))) }
}

// The largest value that leaves room in an i128 for the totals above it.
const pin_limit = i128.max_value() - total_limit

// Narrows `below` to one value for the node, and to one that suits it for each node above it.
fn Solution.pinned(self, node: Size, value: i128) -> List<Range> {
  proved require node < @ranges.size, value <= pin_limit
  proved require @ranges[node].low <= value <= (@ranges[node].high else value)
  claim is_plan(@tree.nodes, result) and result[node].low == value and result[node].high == value
  claim every later in node + 1..result.size { result[later] == @below[later] }

  var plan = copy @below, at = node, figure = value
  plan[at] = Range { low: figure, high: figure }
  proof narrow_plan(@tree, @below, plan, at)
  while @tree.nodes[at].parent is some(parent) {
    invariant at <= node and is_plan_except(@tree.nodes, plan, @tree.nodes[at].parent)
    invariant @ranges[at].has(figure) and plan[at].low == figure and plan[at].high == figure
    invariant plan[node].low == value and plan[node].high == value
    invariant every later in node + 1..plan.size { plan[later] == @below[later] }
    invariant figure - @below[at].low <= pin_limit
    invariant every other in 0..plan.size {
      plan[other] == @below[other] or other == at or (@tree.nodes[other].parent else 0) >= at
    }

    spec before = plan
    proof {
      children = @tree.nodes[parent].children
      split_ranges(children, at, plan)
      range_fits(self, parent)
      same_ranges(all_but(children, at), plan, @below)
    }

    figure = max(@ranges[parent].low, figure + @siblings[at].low)
    plan[parent] = Range { low: figure, high: figure }
    proof narrow_plan(@tree, before, plan, parent)
    at = parent
  }

  plan
}

// Picks a figure from each node's range in `plan`. Whatever is picked for a node, its children's
// ranges have to be able to add up to it.
fn fill(tree: Tree, plan: [Range]) -> List<i128> {
  proved require is_plan(tree.nodes, plan)
  claim tree.agrees(result) and every at, allowed in plan { allowed.has(result[at]) }
  claim result[0] == plan[0].low
  claim every node in tree.nodes { is_greedy(node.children, plan, result) }

  var figures = plan.map(allowed => allowed.low)
  for at, node in tree.nodes {
    invariant is_filled_to(tree.nodes, plan, figures, at) and figures[0] == plan[0].low
    invariant every earlier in 0..at { is_greedy(tree.nodes[earlier].children, plan, figures) }

    if node.children.is_empty() { continue }
    spec before = figures
    share_out(figures[at], node.children, plan, edit figures)
    prove every earlier in 0..at {
      total_of(tree.nodes[earlier].children, figures)
        == total_of(tree.nodes[earlier].children, before)
    } by {
      same_figures(tree.nodes[earlier].children, before, figures)
    }
  }

  figures
}

// Gives each part the least that it can have, and then as much of the rest as it can take.
fn share_out(total: i128, parts: [Size], plan: [Range], edit figures: List<i128>) {
  proved require figures.size == plan.size,
    is_increasing(parts),
    parts.all(part => part < plan.size)
  proved require can_add_up_to(parts, plan, total)
  claim figures.size == plan.size and total_of(parts, figures) == total
  claim is_greedy(parts, plan, figures)
  claim every at in 0..plan.size {
    if parts.has(at) { plan[at].has(figures[at]) } else { figures[at] == (old figures)[at] }
  }

  var spare = total - parts.sum(part => plan[part].low)
  for done, part in parts {
    invariant figures.size == plan.size and spare >= 0
    invariant is_greedy(parts[..done], plan, figures)
    invariant spare == 0 or every i in 0..done { is_full(parts[i], plan, figures) }
    invariant total_of(parts[..done], figures) + lows(parts[done..], plan) + spare == total
    invariant can_add_up_to(parts[done..], plan, lows(parts[done..], plan) + spare)
    invariant every at in 0..plan.size {
      if parts[..done].has(at) {
        plan[at].has(figures[at])
      } else {
        figures[at] == (old figures)[at]
      }
    }

    spec before = figures
    allowed = plan[part]
    extra = if allowed.high is some(high) { min(spare, high - allowed.low) } else { spare }
    figures[part] = allowed.low + extra
    spare -= extra
    proof same_figures(parts[..done], before, figures)
  }
}

// Whether `other` gives a child more than `chosen` does only by raising its parent, or by giving
// less to an earlier child.
pub spec fn Tree.favors_earlier_children(self, chosen: [i128], other: [i128]) -> Bool {
  every at, node in @nodes {
    every position, child in node.children {
      figure_at(other, child) <= figure_at(chosen, child)
        or figure_at(other, at) > figure_at(chosen, at)
        or any i in 0..position {
          figure_at(other, node.children[i]) < figure_at(chosen, node.children[i])
        }
    }
  }
}

// A range has no gaps: each of its values is in some consistent filling. So if it has no upper end,
// the node can be as large as a filling has room for.
pub proof fn every_value_occurs(solution: Solution, id: Id, value: i128) {
  require Int(id) < solution.tree.size(), solution.range(id).has(value), value <= pin_limit

  spec figures = fill(solution.tree, solution.pinned(Int(id), value))

  claim solution.tree.agrees(figures) and figures[Int(id)] == value
}
