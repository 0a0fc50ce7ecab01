// Sets a tree's contradictions aside, so that the rest of it can be solved.
//
// This finds what solving again and again would, in one pass up the tree. Withdrawing entries can't
// make a contradiction at a node that the pass has been through, and it only changes `below` on the
// paths from those entries to their total. So the pass redoes those paths, and carries on.

part of totals

// What's wrong with a tree, and what can still be said of it. Later edits don't change it.
pub type Audit {
  // In the order that their totals were added.
  pub readonly findings: List<Finding>,
  // The entries of all the contradictions, in the order that their nodes were added.
  pub readonly set_aside: List<Id>,
  // What solving gives with those entries unknown.
  pub readonly solution: Solution,
  // For each node, the figure that was printed, if its entry was exact or rounded and is set aside.
  printed_aside: List<Int?>,
}
  claim @printed_aside.size == @solution.tree.nodes.size
  claim if @findings.is_empty() { has_no_figure(@printed_aside) }

// A contradiction and its suspects, in the order that their nodes were added. There may be none.
pub data Finding { contradiction: Contradiction, suspects: List<Suspect> }

Audit is Shown {
  fn text(self) -> Text {
    if @findings.is_empty() { return "No contradictions" }
    @findings.map(finding => "{finding}").join("\n")
  }
}

Finding is Shown {
  fn text(self) -> Text {
    var text = "{@contradiction}"
    if @suspects.is_empty() { text.add("\n  No one entry accounts for it") }
    for suspect in @suspects { text.add("\n  {suspect}") }
    text
  }
}

// Finds the contradictions that you would by solving, making every entry of the one that's reported
// unknown, and repeating until solving succeeds.
pub fn Tree.audit(self) -> Audit {
  claim every finding in result.findings { finding.contradiction.is_isolated_in(self) }
  claim are_separate(result.contradictions())

  // The contradictions' entries are set aside, and no others.
  claim result.solution.tree.is_without(self, result.contradictions())
  claim every id: Id {
    result.set_aside.has(id) == any_cites(result.contradictions(), Int(id))
  }

  claim every at in 1..result.set_aside.size { result.set_aside[at - 1] < result.set_aside[at] }
  claim result.has_figures_from(self)

  claim every finding in result.findings { finding.misses_nothing(self, result.solution.tree) }
  claim every finding in result.findings { finding.overstates_nothing(self, result.solution.tree) }

  // A tree that can be filled in loses no entry, and one that can't is never passed as sound.
  claim result.findings.is_empty() == @can_be_filled() by { finds_something(self, result) }

  // A lone misprint is a suspect of the only contradiction, and no range leaves out a true figure.
  claim every wrong: Id {
    every figures: List<i128> {
      if not @can_be_filled() and @agrees_except(Int(wrong), figures) {
        result.catches(wrong, figures)
      }
    }
  } by {
    one_misprint_is_caught(self, result, wrong, figures)
  }

  var rest = copy self
  (contradictions, below) = withdraw_contradictions(edit rest)
  set_aside = @ids().filter(id => rest.entry(id) != @entry(id))
  solution = solution_from(rest, below)
  prove every one in contradictions { one.is_in(solution.tree) } by {
    is_in_same_shape(solution.tree, self, one)
  }

  findings = findings_for(self, solution, contradictions)
  printed_aside = printed_figures(self, set_aside)
  Audit { findings, set_aside, solution, printed_aside }
}

// Returns the printed figure of each node that's in `ids` and has one, and none for the others.
fn printed_figures(tree: Tree, ids: [Id]) -> List<Int?> {
  proved require every id in ids { Int(id) < tree.nodes.size }
  claim result.size == tree.nodes.size and every at, node in tree.nodes {
    result[at] == if ids.has(Id(at)) { node.entry.printed() } else { none }
  }

  var figures = List<Int?>.filled(tree.nodes.size, none)
  for id in ids { figures[Int(id)] = tree.entry(id).printed() }
  figures
}

// Returns the contradictions in the order of their totals, and what `pass_up` gives without them.
fn withdraw_contradictions(edit tree: Tree) -> (List<Contradiction>, List<Range>) {
  claim tree.is_without(old tree, result.0) and is_passed_up_from(tree.nodes, result.1, 0)
  claim are_separate(result.0)
  claim every one in result.0 {
    one.is_isolated_in(old tree) and parts_can_return(old tree, tree, one)
  }

  spec given = tree
  var below = tree.nodes.map(node => node.stated), found = List<Contradiction>()
  var leads = placeholder_leads(tree)
  for at in reverse 0..tree.nodes.size {
    invariant tree.is_without(given, found) and is_passed_up_from(tree.nodes, below, at)
    invariant are_leads_except(tree, below, leads, at - 1, [])
    invariant every one in found {
      Int(one.total.node) >= at and one.is_isolated_in(given) and parts_can_return(given, tree, one)
    }

    if passed_up(tree, below, at) is some(range) {
      proof one_range_changes(tree, below, at, range)
      below[at] = range
    } else {
      contradiction = contradiction_at(tree, below, leads, at)
      spec before = tree
      proof is_in_same_shape(tree, tree, contradiction)
      set_aside_one(edit tree, edit below, edit leads, contradiction)
      proof one_more_is_aside(given, before, tree, found, contradiction)
      found.push(contradiction)
    }

    leads[at] = lead_of(tree, below, leads, at)
  }

  found.reverse()
  (found, below)
}

// Withdraws a contradiction's entries, and passes up again as far as its total.
fn set_aside_one(
  edit tree: Tree,
  edit below: List<Range>,
  edit leads: List<Lead>,
  contradiction: Contradiction,
) {
  proved require contradiction.is_in(tree)
  proved require is_passed_up_from(tree.nodes, below, Int(contradiction.total.node) + 1)
  proved require are_leads_except(tree, below, leads, Int(contradiction.total.node), [])
  claim is_withdrawn(old tree, tree, contradiction)
    and parts_can_return(old tree, tree, contradiction)
  claim is_passed_up_from(tree.nodes, below, Int(contradiction.total.node))
  claim are_leads_except(tree, below, leads, Int(contradiction.total.node), [])

  paths = paths_under(tree, contradiction)
  replace_entries(edit tree, contradiction, source: none)
  proof below_is_a_plan(old tree, tree, below, contradiction)
  pass_up_along(tree, paths, edit below)
  update_leads_along(tree, below, paths, edit leads)
  range = range_of_parts(tree, below, paths.top)
  proof one_range_changes(tree, below, paths.top, range)
  below[paths.top] = range
}

// The claims above are written in terms of these definitions, which are never compiled.

pub spec fn Audit.contradictions(self) -> [Contradiction] {
  @findings.map(finding => finding.contradiction)
}

// Whether the audit has the figure of each exact or rounded entry that it set aside, and no other.
pub spec fn Audit.has_figures_from(self, given: Tree) -> Bool {
  @printed_aside.size == given.nodes.size and every at, node in given.nodes {
    match node.entry {
      :exact(shown) | :rounded(shown, _, _) if any_cites(@contradictions(), at) =>
        @printed_aside[at] == shown
      else => @printed_aside[at] is none
    }
  }
}

pub spec fn Tree.can_be_filled(self) -> Bool {
  any figures: List<i128> { @agrees(figures) }
}

// Whether the figures add up, and agree with every entry but one.
pub spec fn Tree.agrees_except(self, wrong: Int, figures: [i128]) -> Bool {
  @adds_up(figures) and every at, node in @nodes { at == wrong or node.entry.allows(figures[at]) }
}

pub spec fn Audit.catches(self, wrong: Id, figures: [i128]) -> Bool {
  @findings.size == 1
    and (any suspect in @findings[0].suspects { suspect.node == wrong })
    and figures.size == @solution.tree.size()
    and every id: Id {
      if Int(id) < figures.size { @solution.range(id).has(figures[Int(id)]) }
    }
}

// Whether the contradictions are in the order of their totals, and no two share an entry.
pub spec fn are_separate(found: [Contradiction]) -> Bool {
  every j in 0..found.size {
    every i in 0..j {
      found[i].total.node < found[j].total.node
        and every node: Int { not (found[i].cites(node) and found[j].cites(node)) }
    }
  }
}

pub spec fn any_cites(found: [Contradiction], node: Int) -> Bool {
  any one in found { one.cites(node) }
}

// Whether this is `given`, but with each entry that the contradictions cite made unknown.
pub spec fn Tree.is_without(self, given: Tree, found: [Contradiction]) -> Bool {
  @has_shape_of(given) and every at, node in @nodes {
    if any_cites(found, at) {
      node.is_blank() and given.nodes[at].entry != :unknown
    } else {
      node.has_entry_of(given.nodes[at])
    }
  }
}

// Whether the trees differ only in their entries.
pub spec fn Tree.has_shape_of(self, other: Tree) -> Bool {
  @nodes.size == other.nodes.size and every at, node in @nodes {
    node.name == other.nodes[at].name
      and node.parent == other.nodes[at].parent
      and node.children == other.nodes[at].children
  }
}

spec fn Node.is_blank(self) -> Bool {
  @entry == :unknown and @stated.low == 0 and @stated.high is none
}

spec fn Node.has_entry_of(self, other: Node) -> Bool {
  @entry == other.entry and @stated == other.stated
}
