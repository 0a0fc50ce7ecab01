// Traces a bound back to the entries behind it.

part of totals

// Says that a node is at least `value`, if `side` is low, or at most `value`, if it's high.
pub data Bound { node: Id, name: Text, side: Side, value: i128 }

Bound is Shown {
  fn text(self) -> Text {
    "{on_one_line(@name)} is {if @side == :low { "at least" } else { "at most" }} {@value}"
  }
}

// Returns a name as it's printed in a message, with a space for each line break.
fn on_one_line(name: Str) -> Text {
  if not name.has('\n') and not name.has('\r') { return name }
  name.replace("\r\n", " ").replace("\r", " ").replace("\n", " ")
}

// Each bound in the two lists is what one node's entry says. `bound.value` is the sum of `added`
// less the sum of `subtracted`. A lower bound of 0 needs no entries.
pub data Explanation { bound: Bound, added: List<Bound>, subtracted: List<Bound> }

Explanation is Shown {
  fn text(self) -> Text {
    match @added {
      [] => "{@bound}, because no quantity is negative"
      [only] if only == @bound => "{@bound}, by its own entry"
      else => "{@bound}, because {listed(@added + @subtracted)}"
    }
  }
}

// Returns entries that force one end of a node's range, none of which could be left out. Returns
// none for the high end of a range that has no upper limit.
pub fn Solution.explain(self, id: Id, side: Side) -> Explanation? {
  require Int(id) < @tree.size()
  claim result?.bound.value == @range(id).end(side)
  claim if result is some(why) {
    why.bound.node == id
      and why.bound.name == @tree.name(id)
      and why.bound.side == side
      and @tree.states_all(why.added, side)
      and @tree.states_all(why.subtracted, side.opposite())
      and why.bound.value == value_of(why.added) - value_of(why.subtracted)
  }

  // The entries that are cited force the bound by themselves.
  claim if result is some(why) {
    every figures: List<i128> {
      if @tree.adds_up(figures)
          and @tree.allows_at(why.added, figures)
          and @tree.allows_at(why.subtracted, figures) {
        side.admits(why.bound.value, figures[Int(id)])
      }
    }
  }

  claim if result is some(why) { @tree.needs_each_for(why.bound, why.added + why.subtracted) }

  // A lower bound of 0 cites nothing. Any other that the node's own entry gives cites that alone.
  claim if result is some(why) {
    if side == :low and why.bound.value == 0 {
      why.added.is_empty() and why.subtracted.is_empty()
    } else if @tree.states_all([why.bound], side) {
      why.added == [why.bound] and why.subtracted.is_empty()
    }
  }

  claim if result is some(why) {
    is_in_node_order(why.added) and is_in_node_order(why.subtracted)
  }

  // A blank is never cited, so nor is an entry that an audit has set aside.
  claim if result is some(why) {
    every bound in why.added + why.subtracted { @tree.entry(bound.node) != :unknown }
  } by {
    if result is some(why) {
      cites_no_blank(@tree, why.added, side)
      cites_no_blank(@tree, why.subtracted, side.opposite())
    }
  }

  value = try @range(id).end(side)
  spec is_own = @tree.nodes[id].stated.end(side) == value
  prove is_within(@below[Int(id)], @tree.nodes[id].stated)
  prove is_within(@ranges[Int(id)], @below[Int(id)])
  prove if is_own { is_one_own_bound(@tree, @below, [Int(id)], side) }

  // While a bound came from above, it's the parent's bound less what the siblings take.
  var source = Int(id), others = List<Size>()
  while @ranges[source].end(side) != @below[source].end(side) {
    invariant source < @tree.nodes.size and all_have_end(others, @below, side.opposite())
    invariant if @ranges[Int(id)].end(side) == @below[Int(id)].end(side) {
      source == Int(id) and others.is_empty()
    }

    invariant if source == Int(id) {
      others.is_empty()
    } else {
      source < Int(id)
        and (side == :high or value > 0)
        and if @ranges[source].end(side) == @below[source].end(side) {
          @tree.nodes[source].stated.end(side) == @below[source].end(side)
        }
    }

    invariant @ranges[source].end(side) is some(end)
      and end == value + ends(others, @below, side.opposite())
    invariant every figures: List<i128> {
      if @tree.adds_up(figures) {
        figures[source] == figures[Int(id)] + total_of(others, figures)
      }
    }

    parent = @tree.nodes[source].parent else panic("nothing is passed down to the root")
    proof split_ranges(@tree.nodes[parent].children, source, @below)
    prove every figures: List<i128> {
      if @tree.adds_up(figures) {
        figures[parent]
          == figures[source] + total_of(all_but(@tree.nodes[parent].children, source), figures)
      }
    } by {
      split_figures(@tree.nodes[parent].children, source, figures)
    }

    others.append(@tree.nodes[parent].children.filter(child => child != source))
    source = parent
  }

  added = bounds_behind(@tree, @below, [source], side)
  subtracted = bounds_behind(@tree, @below, others, side.opposite())
  prove if is_own and (side == :high or value > 0) {
    subtracted.is_empty() and added.size == 1 and added[0].node == id and added[0].value == value
  }

  prove every figures: List<i128> {
    if @tree.adds_up(figures)
        and @tree.allows_at(added, figures)
        and @tree.allows_at(subtracted, figures) {
      side.admits(value, figures[Int(id)])
    }
  } by {
    cited_total_is_limited(@tree, added, side, figures)
    cited_total_is_limited(@tree, subtracted, side.opposite(), figures)
  }

  bound = Bound { node: id, name: @tree.name(id), side, value }
  prove @tree.needs_each_for(bound, added + subtracted) by {
    if source == Int(id) {
      prove added + subtracted == added
      sum_needs_each(@tree, bound, added)
    } else {
      prove is_one_own_bound(@tree, @below, [source], side)
      prove ends(others, @below, side.opposite()) >= 0
      prove added.size == 1 and Int(added[0].node) == source
      prove added == [added[0]]
      remainder_needs_each(@tree, bound, added[0], subtracted)
    }
  }

  Explanation { bound, added, subtracted }
}

// Returns the stated bounds that add up to one end of the parts' ranges in `below`, in the order
// that their nodes were added. Every part has to have that end.
fn bounds_behind(tree: Tree, below: [Range], parts: [Size], side: Side) -> List<Bound> {
  proved require below.size == tree.nodes.size
  proved require every part in parts {
    part < below.size and is_passed_up_from(tree.nodes, below, part)
  }

  proved require all_have_end(parts, below, side)
  claim tree.states_all(result, side) and value_of(result) == ends(parts, below, side)
  claim is_in_node_order(result) and all_restrict(result)
  claim if parts.is_empty() { result.is_empty() }
  claim if is_one_own_bound(tree, below, parts, side) {
    result.size == (if side == :low and below[parts[0]].low == 0 { 0 } else { 1 })
      and every bound in result { Int(bound.node) == parts[0] }
  }

  claim every figures: List<i128> {
    if tree.adds_up(figures) {
      accounts_for(cited_total(result, figures), total_of(parts, figures), side)
    }
  }

  claim every top: Int {
    if parts.all(part => tree.is_under(part, top)) {
      every bound in result { tree.is_under(Int(bound.node), top) }
    }
  }

  var pending = copy parts, bounds = List<Bound>()
  while pending.pop() is some(at) {
    decreases branch_sizes(tree, pending)
    invariant every part in pending {
      part < below.size and is_passed_up_from(tree.nodes, below, part)
    }

    invariant all_have_end(pending, below, side)
    invariant tree.states_all(bounds, side) and all_restrict(bounds)
    invariant if parts.is_empty() or is_one_own_bound(tree, below, parts, side) {
      pending.size + bounds.size <= parts.size
        and (every part in pending { part == parts[0] })
        and every bound in bounds { Int(bound.node) == parts[0] }
    }

    invariant value_of(bounds) + ends(pending, below, side) == ends(parts, below, side)
    invariant every figures: List<i128> {
      if tree.adds_up(figures) {
        accounts_for(
          cited_total(bounds, figures) + total_of(pending, figures),
          total_of(parts, figures),
          side,
        )
      }
    }

    invariant every top: Int {
      if parts.all(part => tree.is_under(part, top)) {
        (every part in pending { tree.is_under(part, top) })
          and every bound in bounds { tree.is_under(Int(bound.node), top) }
      }
    }

    node = tree.nodes[at]
    value = below[at].end(side) else panic("a sum has an end only if its parts all do")
    if node.stated.end(side) != value {
      proof children_are_smaller(tree, at)
      pending.extend(node.children)
    } else if side == :high or value > 0 {
      bounds.push(Bound { node: Id(at), name: node.name, side, value })
    }
  }

  bounds.sort_by(bound => bound.node)
  bounds
}

// Joins bounds as "a, b and c".
fn listed(bounds: [Bound]) -> Text {
  var text = ""
  for at, bound in bounds {
    if at > 0 {
      text.add(if at == bounds.size - 1 { " and " } else { ", " })
    }

    text.add("{bound}")
  }

  text
}

// The claims above are written in terms of these definitions, which are never compiled.

// Whether each bound has its node's name, and is the end on this side of what that entry allows.
pub spec fn Tree.states_all(self, bounds: [Bound], side: Side) -> Bool {
  every bound in bounds {
    Int(bound.node) < @nodes.size
      and bound.name == @nodes[bound.node].name
      and bound.side == side
      and @nodes[bound.node].stated.end(side) == bound.value
  }
}

// Whether the figures agree with the entries that the bounds cite, whatever other entries say.
pub spec fn Tree.allows_at(self, bounds: [Bound], figures: [i128]) -> Bool {
  every bound in bounds {
    Int(bound.node) < @nodes.size and @entry(bound.node).allows(figure_at(figures, Int(bound.node)))
  }
}

spec fn value_of(bounds: [Bound]) -> Int { bounds.sum(bound => bound.value) }

pub spec fn is_in_node_order(bounds: [Bound]) -> Bool {
  every at in 1..bounds.size { bounds[at - 1].node <= bounds[at].node }
}

// Whether some figures add up and agree with the entries cited, and yet are past the bound.
pub spec fn Tree.can_break(self, bound: Bound, cited: [Bound]) -> Bool {
  any figures: List<i128> {
    @adds_up(figures)
      and @allows_at(cited, figures)
      and not bound.side.admits(bound.value, figure_at(figures, Int(bound.node)))
  }
}

// Whether the bound wouldn't be forced if any one of the entries cited were withdrawn.
pub spec fn Tree.needs_each_for(self, bound: Bound, cited: [Bound]) -> Bool {
  every at in 0..cited.size { @can_break(bound, cited.without(at)) }
}
