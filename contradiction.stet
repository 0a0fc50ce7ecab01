// Isolates entries that can't all hold.

part of totals

// Entries that can't all hold, though the rest could if any one were withdrawn. The `parts` are all
// under `total`. Either their lower bounds add up to more than its upper bound, or they make up the
// whole of it and their upper bounds add up to less than its lower bound.
pub data Contradiction { total: Bound, parts: List<Bound> }

Contradiction is Shown {
  fn text(self) -> Text {
    sum = @parts.sum(part => part.value)
    direction = if @total.side == :high { "at least" } else { "at most" }
    "{@total}, but its parts come to {direction} {sum}, because {listed(@parts)}"
  }
}

// Returns the nodes whose entries conflict, with the total first.
pub fn Contradiction.nodes(self) -> List<Id> { [@total.node] + @parts.map(part => part.node) }

// Explains why a node's entry has no value in common with the sum of its children's ranges.
fn contradiction_at(tree: Tree, below: [Range], at: Size) -> Contradiction {
  node = tree.nodes[at]
  if node.stated.high is some(high) and high < sum_of(node.children, below).low {
    return Contradiction {
      total: Bound { node: Id(at), name: node.name, side: :high, value: high },
      parts: fewest_exceeding(bounds_behind(tree, below, node.children, :low), high),
    }
  }

  // All of these are needed, since a part with no upper bound could make up the shortfall.
  Contradiction {
    total: Bound { node: Id(at), name: node.name, side: :low, value: node.stated.low },
    parts: bounds_behind(tree, below, node.children, :high),
  }
}

// Keeps only as many of the largest bounds as it takes to add up to more than `limit`.
fn fewest_exceeding(take bounds: List<Bound>, limit: i128) -> List<Bound> {
  bounds.sort_by(bound => -bound.value)
  var total: i128 = 0, needed: Size = 0
  while total <= limit {
    total += bounds[needed].value
    needed += 1
  }

  bounds.truncate(needed)
  bounds.sort_by(bound => bound.node)
  bounds
}
