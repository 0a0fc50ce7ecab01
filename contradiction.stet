// Isolates entries that can't all hold.

part of totals

// Entries that can't all hold, though the rest could if any one were withdrawn. The `parts` are all
// under `total`. Either their lower bounds add up to more than its upper bound, or they make up the
// whole of it and their upper bounds add up to less than its lower bound.
pub data Contradiction { total: Bound, parts: List<Bound> }
  // Anyone can build one of these, and its message adds the parts up.
  where parts.all(part => 0 <= part.value <= entry_limit)

Contradiction is Shown {
  fn text(self) -> Text {
    sum = @parts.sum(part => part.value)
    direction = if @total.side == :high { "at least" } else { "at most" }
    "{@total}, but its parts come to {direction} {sum}, because {listed(@parts)}"
  }
}

// Returns the nodes whose entries conflict, with the total first.
pub fn Contradiction.nodes(self) -> List<Id> {
  claim result.size == @cited().size and every at, bound in @cited() { result[at] == bound.node }

  [@total.node] + @parts.map(part => part.node)
}

// Explains why a node's entry has no value in common with the sum of its children's ranges.
// allow(slow-guard): the parts have just been sorted, so one more pass over them costs little.
fn contradiction_at(tree: Tree, below: [Range], leads: [Lead], at: Size) -> Contradiction {
  proved require at < tree.nodes.size, not tree.nodes[at].children.is_empty()
  proved require is_passed_up_from(tree.nodes, below, at + 1), conflicts(tree.nodes[at], below)
  proved require are_leads_except(tree, below, leads, at, [])
  claim result.is_isolated_in(tree)
  claim Int(result.total.node) == at and all_restrict(result.cited())

  node = tree.nodes[at]
  proof children_fit(tree, below, at)
  if node.stated.high is some(high) and high < sum_of(node.children, below).low {
    total = Bound { node: Id(at), name: node.name, side: :high, value: high }
    parts = fewest_exceeding(tree, below, leads, at, high)
    proof cannot_all_hold(tree, total, parts)

    // Without any one part, the rest are within the total.
    proof each_is_needed(tree, total, parts)
    return Contradiction { total, parts }
  }

  // All of these are needed, since a part with no upper bound could make up the shortfall.
  total = Bound { node: Id(at), name: node.name, side: :low, value: node.stated.low }
  parts = bounds_behind(tree, below, node.children, :high)
  proof cannot_all_hold(tree, total, parts)  // It's the same argument, with the sides swapped.
  proof each_is_needed(tree, total, parts)
  Contradiction { total, parts }
}

// The claims above are written in terms of these definitions, which are never compiled.

// Whether its entries can't all hold in this tree, though the rest could without any one, and its
// parts are in order and under its total.
pub spec fn Contradiction.is_isolated_in(self, tree: Tree) -> Bool {
  @is_real(tree)
    and tree.needs_each(@cited())
    and is_in_node_order(@parts)
    and @has_parts_under_total(tree)
}

// Whether the bounds are what the entries say, and no figures that add up agree with those entries.
pub spec fn Contradiction.is_real(self, tree: Tree) -> Bool {
  tree.states_all([@total], @total.side)
    and tree.states_all(@parts, @total.side.opposite())
    and not @total.side.admits(@total.value, value_of(@parts))
    and every figures: List<i128> {
      not (tree.adds_up(figures)
        and tree.allows_at([@total], figures)
        and tree.allows_at(@parts, figures))
    }
}

pub spec fn Contradiction.has_parts_under_total(self, tree: Tree) -> Bool {
  every part in @parts { tree.is_under(Int(part.node), Int(@total.node)) }
}

pub spec fn Contradiction.cited(self) -> [Bound] { [@total] + @parts }

// Whether some figures add up, and agree with the whole of each entry that the bounds cite.
pub spec fn Tree.can_all_hold(self, bounds: [Bound]) -> Bool {
  any figures: List<i128> { @adds_up(figures) and @allows_at(bounds, figures) }
}

// Whether the rest of the entries could hold if any one were withdrawn.
pub spec fn Tree.needs_each(self, bounds: [Bound]) -> Bool {
  every at in 0..bounds.size { @can_all_hold(bounds.without(at)) }
}

pub spec fn Contradiction.cites(self, node: Int) -> Bool {
  Int(@total.node) == node or any part in @parts { Int(part.node) == node }
}
