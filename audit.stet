// Sets a tree's contradictions aside, so that the rest of it can be solved.
//
// This finds what solving again and again would, in one pass up the tree. Withdrawing entries can't
// make a contradiction at a node that the pass has been through, and it only changes `below` on the
// paths from those entries to their total. So the pass redoes those paths, and carries on.

part of totals

// What's wrong with a tree, and what can still be said of it. Later edits don't change it.
pub type Audit {
  // In the order that their totals were added.
  pub readonly findings: List<Finding>,
  // The entries of all the contradictions, in the order that their nodes were added.
  pub readonly set_aside: List<Id>,
  // What solving gives with those entries unknown.
  pub readonly solution: Solution,
}

// A contradiction and its suspects, in the order that their nodes were added. There may be none.
pub data Finding { contradiction: Contradiction, suspects: List<Suspect> }

Audit is Shown {
  fn text(self) -> Text {
    if @findings.is_empty() { return "No contradictions" }
    @findings.map(finding => "{finding}").join("\n")
  }
}

Finding is Shown {
  fn text(self) -> Text {
    var text = "{@contradiction}"
    if @suspects.is_empty() { text.add("\n  No one entry accounts for it") }
    for suspect in @suspects { text.add("\n  {suspect}") }
    text
  }
}

// Finds the contradictions that you would by solving, making every entry of the one that's reported
// unknown, and repeating until solving succeeds.
pub fn Tree.audit(self) -> Audit {
  var rest = copy self
  (contradictions, below) = withdraw_contradictions(edit rest)
  set_aside = @ids().filter(id => rest.entry(id) != @entry(id))
  solution = solution_from(rest, below)
  findings = findings_for(self, solution, contradictions)
  Audit { findings, set_aside, solution }
}

// Returns the contradictions in the order of their totals, and what `pass_up` gives without them.
fn withdraw_contradictions(edit tree: Tree) -> (List<Contradiction>, List<Range>) {
  var below = tree.nodes.map(node => node.stated), found = List<Contradiction>()
  for at in reverse 0..tree.nodes.size {
    if passed_up(tree, below, at) is some(range) {
      below[at] = range
      continue
    }

    contradiction = contradiction_at(tree, below, at)
    withdraw(edit tree, contradiction.nodes())
    pass_up_along(tree, paths_under(tree, contradiction), edit below)
    below[at] = range_of_parts(tree, below, at)
    found.push(contradiction)
  }

  found.reverse()
  (found, below)
}

fn withdraw(edit tree: Tree, ids: [Id]) {
  for id in ids {
    tree.set_entry(id, :unknown) catch _ { panic("an unknown entry is valid") }
  }
}

// Returns what a node could be, going only by the entries under it.
fn range_of_parts(tree: Tree, below: [Range], at: Size) -> Range {
  parts = tree.nodes[at].children
  if parts.is_empty() { Range { low: 0, high: none } } else { sum_of(parts, below).range() }
}

// Returns a node's range in `below`, or none if its entry doesn't fit those under it.
fn passed_up(tree: Tree, below: [Range], at: Size) -> Range? {
  tree.nodes[at].stated.intersection(range_of_parts(tree, below, at))
}

// Returns a contradiction's parts and the nodes between them and its total, in the order added.
fn paths_under(tree: Tree, contradiction: Contradiction) -> List<Size> {
  top = Int(contradiction.total.node)
  var paths = Set<Size>()
  for part in contradiction.parts {
    var at = Int(part.node)
    while at != top and not paths.has(at) {
      paths.add(at)
      at = tree.nodes[at].parent else panic("a contradiction's parts are under its total")
    }
  }

  paths.keys().sorted()
}

// Brings `below` up to date along the paths, after a change to entries that are on them.
fn pass_up_along(tree: Tree, paths: [Size], edit below: List<Range>) {
  for at in reverse paths {
    below[at] = passed_up(tree, below, at) else panic("nothing under the total conflicts")
  }
}
