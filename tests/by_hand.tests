// A slow audit that's written from the ticket's words. It solves the whole tree at every step, and
// calls none of the audit's code.
import totals { Contradiction, Id, Suspect, Tree }

pub fn without(tree: Tree, ids: [Id]) -> Tree {
  var blanked = copy tree
  for id in ids { blanked.set_entry(id, :unknown) }
  blanked
}

// Returns the contradictions in the order that their totals were added.
pub fn contradictions(tree: Tree) -> List<Contradiction> {
  var rest = copy tree, found = List<Contradiction>()
  loop {
    _ = rest.solve() catch contradiction {
      rest = without(rest, contradiction.nodes())
      found.push(contradiction)
      continue
    }

    return found.sorted_by(contradiction => contradiction.total.node)
  }
}

pub fn entries_of(found: [Contradiction]) -> List<Id> {
  found.flat_map(contradiction => contradiction.nodes()).sorted()
}

pub fn suspects(tree: Tree, found: [Contradiction], one: Contradiction) -> List<Suspect> {
  put_back = without(tree, entries_of(found.filter(other => other != one)))
  one.nodes().sorted().filter_map(id => {
    solution = without(put_back, [id]).solve() catch _ { return none }
    Suspect { node: id, name: tree.name(id), correction: solution.range(id) }
  })
}
