// A trial is the rest of an audited tree, with one contradiction's entries put back.

part of totals

spec fn is_same(a: Tree, b: Tree) -> Bool {
  a.has_shape_of(b) and every at, node in a.nodes { node.has_entry_of(b.nodes[at]) }
}

// Whether `rest` is `given` without the contradiction's entries, and perhaps without others.
spec fn is_aside(given: Tree, rest: Tree, contradiction: Contradiction) -> Bool {
  rest.has_shape_of(given) and contradiction.is_in(rest) and every at, node in rest.nodes {
    if contradiction.cites(at) { node.is_blank() }
  }
}

spec fn is_put_back(rest: Tree, trial: Tree, given: Tree, contradiction: Contradiction) -> Bool {
  trial.has_shape_of(given) and rest.has_shape_of(given) and every at, node in trial.nodes {
    node.has_entry_of(if contradiction.cites(at) { given.nodes[at] } else { rest.nodes[at] })
  }
}

// Whether the trial adds entries to the rest only from `top` on, and `below` takes them in.
spec fn is_trial(trial: Tree, below: [Range], rest: Solution, top: Int) -> Bool {
  0 <= top < trial.nodes.size
    and is_looser(rest.tree, trial)
    and is_passed_up_from(trial.nodes, below, top + 1)
    and every at, node in trial.nodes {
      (at >= top or node.has_entry_of(rest.tree.nodes[at]))
        and (below[at] == rest.below[at] or (node.parent is some(parent) and parent >= top))
    }
}

proof fn parts_have_returned(given: Tree, rest: Tree, trial: Tree, contradiction: Contradiction) {
  require parts_can_return(given, rest, contradiction),
    is_put_back(rest, trial, given, contradiction)
  claim has_plan_under(trial, Int(contradiction.total.node))
}

spec fn is_trial_of(
  contradiction: Contradiction,
  trial: Tree,
  below: [Range],
  rest: Solution,
  paths: Paths,
) -> Bool {
  is_trial(trial, below, rest, paths.top)
    and paths.are_in(trial)
    and every at, node in rest.tree.nodes {
      if contradiction.cites(at) {
        node.is_blank() and (at == paths.top or paths.nodes.has(at))
      } else {
        node.has_entry_of(trial.nodes[at])
      }
    }
    and contradiction.is_in(trial)
}

// A finding only depends on its contradiction's entries, which the trial has as they were given.
proof fn holds_as_given(finding: Finding, trial: Tree, given: Tree, rest: Tree) {
  require is_put_back(rest, trial, given, finding.contradiction),
    finding.misses_nothing(trial, rest)
  require finding.overstates_nothing(trial, rest)
  claim finding.misses_nothing(given, rest) and finding.overstates_nothing(given, rest)
}
