// Works out which entries of a contradiction could be the one that's wrong.
//
// A node splits the tree in two, so without its own entry it can be whatever both its parts and the
// entries outside its branch allow. Putting a contradiction back changes nothing outside its
// total's branch, so only the paths under that total have to be passed up and down again.

part of totals

// An entry whose withdrawal alone would let the tree be filled in, once the other contradictions
// are set aside. `correction` is the range that its node would then have.
pub data Suspect { node: Id, name: Text, correction: Range }

Suspect is Shown {
  fn text(self) -> Text {
    "{on_one_line(@name)} may be wrong, and would have to be {@correction}"
  }
}

// Gives each contradiction its suspects. `rest` is the solution with all of them set aside.
fn findings_for(given: Tree, rest: Solution, contradictions: [Contradiction]) -> List<Finding> {
  proved require rest.tree.is_without(given, contradictions)
  proved require every one in contradictions {
    one.is_in(rest.tree) and parts_can_return(given, rest.tree, one)
  }

  claim result.map(finding => finding.contradiction) == contradictions
  claim every finding in result { finding.misses_nothing(given, rest.tree) }
  claim every finding in result { finding.overstates_nothing(given, rest.tree) }

  // Each contradiction is put back in this one copy, and then taken out again.
  var trial = copy rest.tree, below = copy rest.below, findings = List<Finding>()
  for contradiction in contradictions {
    invariant is_same(trial, rest.tree) and below == rest.below

    prove contradiction.is_in(trial)
    prove is_aside(given, rest.tree, contradiction)
    paths = paths_under(trial, contradiction)
    replace_entries(edit trial, contradiction, source: given)
    proof parts_have_returned(given, rest.tree, trial, contradiction)
    pass_up_along(trial, paths, edit below)
    prove is_trial(trial, below, rest, paths.top)

    finding = finding_in(trial, below, rest, paths, contradiction)
    proof holds_as_given(finding, trial, given, rest.tree)
    findings.push(finding)

    replace_entries(edit trial, contradiction, source: none)
    for restored, at in paths.nodes {
      invariant below.size == rest.below.size and every other in 0..below.size {
        below[other] == rest.below[other] or paths.nodes[restored..].has(other)
      }

      below[at] = rest.below[at]
    }
  }

  findings
}

// Finds the suspects of the contradiction that's been put back in `trial`.
fn finding_in(
  trial: Tree,
  below: [Range],
  rest: Solution,
  paths: Paths,
  contradiction: Contradiction,
) -> Finding {
  proved require is_trial_of(contradiction, trial, below, rest, paths)
  claim result.contradiction == contradiction and result.misses_nothing(trial, rest.tree)
  claim result.overstates_nothing(trial, rest.tree)

  outside = ranges_from_outside(trial, below, paths, rest.ranges[paths.top])
  entries = contradiction.nodes()
  var suspects = List<Suspect>()
  for id in entries {
    invariant every suspect in suspects {
      suspect.has_every_figure(trial, rest.tree, contradiction)
    }

    at = Int(id)
    prove contradiction.cites(at)
    parts = range_of_parts(trial, below, at)
    prove every figures: List<i128> {
      if trial.agrees_without(rest.tree, contradiction, id, figures) {
        outside.get(at) is some(around) and around.has(figures[at]) and parts.has(figures[at])
      }
    } by {
      figure_is_allowed(contradiction, trial, below, rest, paths, outside, id, figures)
    }

    correction = outside.get(at)?.intersection(parts) else continue
    suspect = Suspect { node: id, name: trial.name(id), correction }
    proof suspect_is_possible(contradiction, trial, below, rest, paths, outside, parts, suspect)
    suspects.push(suspect)
  }

  Finding { contradiction, suspects }
}

// Passes `top_range` down the paths. A node's range is what the entries outside its branch allow
// it, and it's left out if those can't all hold.
fn ranges_from_outside(
  tree: Tree,
  below: [Range],
  paths: Paths,
  top_range: Range,
) -> Map<Size, Range> {
  proved require paths.are_in(tree), is_passed_up_from(tree.nodes, below, paths.top + 1)
  claim is_passed_down_along(tree, below, paths.top, top_range, paths.nodes, result)

  prove every at in paths.top..tree.nodes.size { sum_fits(tree.nodes[at].children, below) } by {
    children_fit(tree, below, at)
  }

  sums = Map.of([paths.top] + paths.nodes, at => (at, sum_of(tree.nodes[at].children, below)))
  prove every at, sum in sums {
    at < tree.nodes.size and sum.is_of(tree.nodes[at].children, below)
  }

  prove sums.has(paths.top) and every at in paths.nodes { sums.has(at) }

  var outside = Map<Size, Range>()
  outside[paths.top] = top_range
  for done, at in paths.nodes {
    invariant is_passed_down_along(tree, below, paths.top, top_range, paths.nodes[..done], outside)
    invariant every other in paths.nodes[done..] { not outside.has(other) }

    parent = tree.nodes[at].parent else panic("the paths are under the top")
    proof split_ranges(tree.nodes[parent].children, at, below)
    proof sum_is_a_range(all_but(tree.nodes[parent].children, at), below)
    siblings = sums[parent].without(below[at]).range()
    room = outside.get(parent)?.intersection(tree.nodes[parent].stated)
    left = room?.minus(siblings)
    spec before = outside
    if left is some(range) { outside[at] = range }

    // Nothing that's already done depends on this node, so it's all that has to be checked.
    prove is_left(
      left,
      before.get(parent),
      tree.nodes[parent].stated,
      all_but(tree.nodes[parent].children, at),
      below,
    )
    prove outside.get(at) == left
      and every other in 0..at { outside.get(other) == before.get(other) }
    prove every other in paths.nodes[..done] { other < at }
  }

  outside
}

// The claims of an audit are written in terms of these definitions, which are never compiled.

// Whether the figures add up, and agree with every entry of `rest`, and with each of this tree's
// that the contradiction cites, apart from `wrong`.
pub spec fn Tree.agrees_without(
  self,
  rest: Tree,
  contradiction: Contradiction,
  wrong: Id,
  figures: [i128],
) -> Bool {
  rest.agrees(figures) and every at, node in @nodes {
    if contradiction.cites(at) and at != Int(wrong) { node.entry.allows(figure_at(figures, at)) }
  }
}

pub spec fn Tree.can_do_without(self, rest: Tree, contradiction: Contradiction, wrong: Id) -> Bool {
  any figures: List<i128> { @agrees_without(rest, contradiction, wrong, figures) }
}

pub spec fn Suspect.has_every_figure(
  self,
  given: Tree,
  rest: Tree,
  contradiction: Contradiction,
) -> Bool {
  every figures: List<i128> {
    if given.agrees_without(rest, contradiction, @node, figures) {
      @correction.has(i128(figure_at(figures, Int(@node))))
    }
  }
}

// Whether each entry that could be the wrong one is a suspect, with every figure that it could
// have.
pub spec fn Finding.misses_nothing(self, given: Tree, rest: Tree) -> Bool {
  (every suspect in @suspects { suspect.has_every_figure(given, rest, @contradiction) })
    and every bound in @contradiction.cited() {
      if given.can_do_without(rest, @contradiction, bound.node) {
        any suspect in @suspects { suspect.node == bound.node }
      }
    }
}

// A correction's finite ends are within this. Far above it, a total might not fit in an i128.
const correction_limit: i128 = 1 << 126

pub spec fn Tree.can_be_corrected_to(
  self,
  rest: Tree,
  contradiction: Contradiction,
  wrong: Id,
  value: Int,
) -> Bool {
  any figures: List<i128> {
    @agrees_without(rest, contradiction, wrong, figures) and figure_at(figures, Int(wrong)) == value
  }
}

// Whether it's one of the contradiction's entries, and could have each figure in its correction.
pub spec fn Suspect.is_possible(
  self,
  given: Tree,
  rest: Tree,
  contradiction: Contradiction,
) -> Bool {
  contradiction.cites(Int(@node))
    and Int(@node) < given.nodes.size
    and @name == given.nodes[@node].name
    and @correction.ends_by(correction_limit)
    and every value: i128 {
      if @correction.has(value) and value <= correction_limit {
        given.can_be_corrected_to(rest, contradiction, @node, value)
      }
    }
}

pub spec fn Finding.overstates_nothing(self, given: Tree, rest: Tree) -> Bool {
  every suspect in @suspects { suspect.is_possible(given, rest, @contradiction) }
}
