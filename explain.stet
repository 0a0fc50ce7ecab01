// Traces a bound back to the entries behind it.

part of totals

// Says that a node is at least `value`, if `side` is low, or at most `value`, if it's high.
pub data Bound { node: Id, name: Text, side: Side, value: i128 }

Bound is Shown {
  fn text(self) -> Text {
    "{@name} is {if @side == :low { "at least" } else { "at most" }} {@value}"
  }
}

// Each bound in the two lists is what one node's entry says. `bound.value` is the sum of `added`
// less the sum of `subtracted`. A lower bound of 0 needs no entries.
pub data Explanation { bound: Bound, added: List<Bound>, subtracted: List<Bound> }

Explanation is Shown {
  fn text(self) -> Text {
    match @added {
      [] => "{@bound}, because no quantity is negative"
      [only] if only == @bound => "{@bound}, by its own entry"
      else => "{@bound}, because {listed(@added + @subtracted)}"
    }
  }
}

// Returns entries that force one end of a node's range, none of which could be left out. Returns
// none for the high end of a range that has no upper limit.
pub fn Solution.explain(self, id: Id, side: Side) -> Explanation? {
  value = try @range(id).end(side)

  // While a bound came from above, it's the parent's bound less what the siblings take.
  var source = Int(id), others = List<Size>()
  while @ranges[source].end(side) != @below[source].end(side) {
    parent = @tree.nodes[source].parent else panic("nothing is passed down to the root")
    others.append(@tree.nodes[parent].children.filter(child => child != source))
    source = parent
  }

  Explanation {
    bound: Bound { node: id, name: @tree.name(id), side, value },
    added: bounds_behind(@tree, @below, [source], side),
    subtracted: bounds_behind(@tree, @below, others, side.opposite()),
  }
}

// Returns the stated bounds that add up to one end of the parts' ranges in `below`, in the order
// that their nodes were added. Every part has to have that end.
fn bounds_behind(tree: Tree, below: [Range], parts: [Size], side: Side) -> List<Bound> {
  var pending = copy parts, bounds = List<Bound>()
  while pending.pop() is some(at) {
    node = tree.nodes[at]
    value = below[at].end(side) else panic("a sum has an end only if its parts all do")
    if node.stated.end(side) != value {
      pending.extend(node.children)
    } else if side == :high or value > 0 {
      bounds.push(Bound { node: Id(at), name: node.name, side, value })
    }
  }

  bounds.sort_by(bound => bound.node)
  bounds
}

// Joins bounds as "a, b and c".
fn listed(bounds: [Bound]) -> Text {
  var text = ""
  for at, bound in bounds {
    if at > 0 {
      text.add(if at == bounds.size - 1 { " and " } else { ", " })
    }

    text.add("{bound}")
  }

  text
}
