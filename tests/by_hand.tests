// A slow audit, and slow fillings for publishing, which follow README.md's rules to the letter.
// They solve the whole tree at every step, and call none of the code that they check.
import totals { Contradiction, Id, Suspect, Tree }
import ./model

pub fn without(tree: Tree, ids: [Id]) -> Tree {
  var blanked = copy tree
  for id in ids { blanked.set_entry(id, :unknown) }
  blanked
}

// Returns the contradictions in the order that their totals were added.
pub fn contradictions(tree: Tree) -> List<Contradiction> {
  var rest = copy tree, found = List<Contradiction>()
  loop {
    _ = rest.solve() catch contradiction {
      rest = without(rest, contradiction.nodes())
      found.push(contradiction)
      continue
    }

    return found.sorted_by(contradiction => contradiction.total.node)
  }
}

pub fn entries_of(found: [Contradiction]) -> List<Id> {
  found.flat_map(contradiction => contradiction.nodes()).sorted()
}

pub fn suspects(tree: Tree, found: [Contradiction], one: Contradiction) -> List<Suspect> {
  put_back = without(tree, entries_of(found.filter(other => other != one)))
  one.nodes().sorted().filter_map(id => {
    solution = without(put_back, [id]).solve() catch _ { return none }
    Suspect { node: id, name: tree.name(id), correction: solution.range(id) }
  })
}

// Makes the printed figures exact one at a time, and solves the whole tree for each.
pub fn with_pins(tree: Tree, printed: [(Id, Int)]) -> Tree {
  var pinned = copy tree
  for (id, shown) in printed {
    if pinned.solve().range(id).has(shown) { pinned.set_entry(id, :exact(shown)) }
  }

  for (id, shown) in printed {
    range = pinned.solve().range(id)
    pinned.set_entry(id, :exact(Int(min(max(shown, range.low), range.high else i128.max_value()))))
  }

  pinned
}

pub fn filling_as_printed(tree: Tree) -> List<i128> {
  with_pins(tree, model.rounded_figures(tree)).solve().filling().items
}
