// Works out which entries of a contradiction could be the one that's wrong.
//
// A node splits the tree in two, so without its own entry it can be whatever both its parts and the
// entries outside its branch allow. Putting a contradiction back changes nothing outside its
// total's branch, so only the paths under that total have to be passed up and down again.

part of totals

// An entry whose withdrawal alone would let the tree be filled in, once the other contradictions
// are set aside. `correction` is the range that its node would then have.
pub data Suspect { node: Id, name: Text, correction: Range }

Suspect is Shown {
  fn text(self) -> Text { "{@name} may be wrong, and would have to be {@correction}" }
}

// Gives each contradiction its suspects. `rest` is the solution with all of them set aside.
fn findings_for(given: Tree, rest: Solution, contradictions: [Contradiction]) -> List<Finding> {
  claim result.map(finding => finding.contradiction) == contradictions

  // Each contradiction is put back in this one copy, and then taken out again.
  var trial = copy rest.tree, below = copy rest.below, findings = List<Finding>()
  for contradiction in contradictions {
    entries = contradiction.nodes()
    paths = paths_under(trial, contradiction)
    for id in entries { trial.nodes[id] = given.nodes[id] }
    pass_up_along(trial, paths, edit below)

    top = Int(contradiction.total.node)
    outside = ranges_from_outside(trial, below, top, rest.ranges[top], paths.nodes)
    suspects = entries.filter_map(id => suspect_at(trial, below, outside, id))
    findings.push(Finding { contradiction, suspects })

    withdraw(edit trial, contradiction)
    for at in paths.nodes { below[at] = rest.below[at] }
  }

  findings
}

// Passes `top_range` down the paths. A node's range is what the entries outside its branch allow
// it, and it has none if those can't all hold.
fn ranges_from_outside(
  tree: Tree,
  below: [Range],
  top: Size,
  top_range: Range,
  paths: [Size],
) -> Map<Size, Range?> {
  sums = Map.of([top] + paths, at => (at, sum_of(tree.nodes[at].children, below)))
  var outside = Map<Size, Range?>()
  outside[top] = some(top_range)
  for at in paths {
    parent = tree.nodes[at].parent else panic("the paths are under the top")
    siblings = sums[parent].without(below[at]).range()
    outside[at] = outside[parent]?.intersection(tree.nodes[parent].stated)?.minus(siblings)
  }

  outside
}

fn suspect_at(tree: Tree, below: [Range], outside: Map<Size, Range?>, id: Id) -> Suspect? {
  allowed = try outside[Int(id)]
  correction = try allowed.intersection(range_of_parts(tree, below, Int(id)))
  Suspect { node: id, name: tree.name(id), correction }
}
