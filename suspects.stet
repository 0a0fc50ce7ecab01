// Works out which entries of a contradiction could be the one that's wrong.
//
// A node splits the tree in two, so without its own entry it can be whatever both its parts and the
// entries outside its branch allow. Putting a contradiction back changes nothing outside its
// total's branch, so only the paths under that total have to be passed up and down again.

part of totals

// An entry whose withdrawal alone would let the tree be filled in, once the other contradictions
// are set aside. `correction` is the range that its node would then have.
pub data Suspect { node: Id, name: Text, correction: Range }

Suspect is Shown {
  fn text(self) -> Text { "{@name} may be wrong, and would have to be {@correction}" }
}

// Gives each contradiction its suspects. `rest` is the solution with all of them set aside.
fn findings_for(given: Tree, rest: Solution, contradictions: [Contradiction]) -> List<Finding> {
  proved require rest.tree.is_without(given, contradictions)
  proved require every one in contradictions {
    one.is_isolated_in(given) and parts_can_return(given, rest.tree, one)
  }

  claim result.map(finding => finding.contradiction) == contradictions

  // Each contradiction is put back in this one copy, and then taken out again.
  var trial = copy rest.tree, below = copy rest.below, findings = List<Finding>()
  for done, contradiction in contradictions {
    invariant is_same(trial, rest.tree) and below == rest.below
    invariant findings.map(finding => finding.contradiction) == contradictions[..done]

    proof is_within_same_shape(trial, given, contradiction)
    prove is_aside(given, rest.tree, contradiction)
    paths = paths_under(trial, contradiction)
    put_back(edit trial, given, contradiction)
    proof parts_have_returned(given, rest.tree, trial, contradiction)
    pass_up_along(trial, paths, edit below)
    prove is_trial(trial, below, rest, paths.top)

    outside = ranges_from_outside(trial, below, paths, rest.ranges[paths.top])
    suspects = contradiction.nodes().filter_map(id => suspect_at(trial, below, outside, id))
    findings.push(Finding { contradiction, suspects })

    proof is_within_same_shape(trial, given, contradiction)
    withdraw(edit trial, contradiction)
    for restored, at in paths.nodes {
      invariant below.size == rest.below.size and every other in 0..below.size {
        below[other] == rest.below[other] or paths.nodes[restored..].has(other)
      }

      below[at] = rest.below[at]
    }
  }

  findings
}

fn put_back(edit tree: Tree, given: Tree, contradiction: Contradiction) {
  proved require contradiction.is_within(tree), tree.has_shape_of(given)
  claim is_put_back(old tree, tree, given, contradiction)

  ids = contradiction.nodes()
  for done, id in ids {
    invariant tree.has_shape_of(given)
    invariant every at, node in tree.nodes {
      node.has_entry_of(
        if any i in 0..done { Int(ids[i]) == at } { given.nodes[at] } else { (old tree).nodes[at] }
      )
    }

    tree.nodes[id].stated = given.nodes[id].stated
    tree.nodes[id].entry = given.nodes[id].entry
  }
}

// Passes `top_range` down the paths. A node's range is what the entries outside its branch allow
// it, and it's left out if those can't all hold.
fn ranges_from_outside(
  tree: Tree,
  below: [Range],
  paths: Paths,
  top_range: Range,
) -> Map<Size, Range> {
  proved require paths.are_in(tree), is_passed_up_from(tree.nodes, below, paths.top + 1)

  prove every at in paths.top..tree.nodes.size { sum_fits(tree.nodes[at].children, below) } by {
    children_fit(tree, below, at)
  }

  sums = Map.of([paths.top] + paths.nodes, at => (at, sum_of(tree.nodes[at].children, below)))
  prove every at, sum in sums {
    at < tree.nodes.size and sum.is_of(tree.nodes[at].children, below)
  }

  prove sums.has(paths.top) and every at in paths.nodes { sums.has(at) }

  var outside = Map<Size, Range>()
  outside[paths.top] = top_range
  for at in paths.nodes {
    parent = tree.nodes[at].parent else panic("the paths are under the top")
    proof split_ranges(tree.nodes[parent].children, at, below)
    proof sum_is_a_range(all_but(tree.nodes[parent].children, at), below)
    siblings = sums[parent].without(below[at]).range()
    room = outside.get(parent)?.intersection(tree.nodes[parent].stated)
    if room?.minus(siblings) is some(left) { outside[at] = left }
  }

  outside
}

fn suspect_at(tree: Tree, below: [Range], outside: Map<Size, Range>, id: Id) -> Suspect? {
  proved require Int(id) < tree.nodes.size, is_passed_up_from(tree.nodes, below, Int(id) + 1)

  correction = try outside.get(Int(id))?.intersection(range_of_parts(tree, below, Int(id)))
  Suspect { node: id, name: tree.name(id), correction }
}
