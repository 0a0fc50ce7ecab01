// What an audit's other claims come to, for a tree with no misprint or with just one.

part of totals

spec fn is_audit_of(audit: Audit, tree: Tree) -> Bool {
  audit.solution.tree.is_without(tree, audit.contradictions())
    and are_separate(audit.contradictions())
    and every finding in audit.findings {
      finding.contradiction.is_real(tree) and finding.misses_nothing(tree, audit.solution.tree)
    }
}

proof fn cites_the_wrong_entry(
  tree: Tree,
  contradiction: Contradiction,
  wrong: Int,
  figures: List<i128>,
) {
  require contradiction.is_real(tree), tree.agrees_except(wrong, figures)
  claim contradiction.cites(wrong) and wrong >= 0
}

proof fn finds_something(tree: Tree, audit: Audit) {
  require is_audit_of(audit, tree)
  claim audit.findings.is_empty() == tree.can_be_filled()

  if audit.findings.is_empty() {
    // Nothing was set aside, so a filling of the rest will do.
    same_sums(audit.solution.tree, tree)
    prove tree.agrees(fill(audit.solution.tree, audit.solution.below))
  }
}

proof fn one_misprint_is_caught(tree: Tree, audit: Audit, wrong: Id, figures: List<i128>) {
  require is_audit_of(audit, tree),
    not tree.can_be_filled(),
    tree.agrees_except(Int(wrong), figures)
  claim audit.catches(wrong, figures)

  rest = audit.solution.tree
  found = audit.contradictions()
  finds_something(tree, audit)

  // Every contradiction cites the wrong entry, and no two share one.
  cites_the_wrong_entry(tree, found[0], Int(wrong), figures)
  cites_the_wrong_entry(tree, found[found.size - 1], Int(wrong), figures)

  // That entry is set aside, and the sums are the same,
  same_sums(rest, tree)

  // so the true figures agree with the rest.
  prove rest.agrees(figures)

  // They also show that it's a suspect,
  prove tree.agrees_without(rest, found[0], wrong, figures)
  prove tree.can_do_without(rest, found[0], wrong)

  // and no range leaves them out.
  prove every at, range in audit.solution.ranges { range.has(figures[at]) } by {
    range_holds_figure(audit.solution, figures, at)
  }
}
