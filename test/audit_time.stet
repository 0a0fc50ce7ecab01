// Checks that audits of stacked contradictions do no more work than README.md describes.
import totals { Audit, Contradiction, Id, Tree }
import unix { Process }
import ./checks { check }
import ./stacks

// Audits a tree, and says how much processor time that took, which other programs hardly affect.
fn timed_audit(tree: Tree) -> (Audit, Duration) {
  started = processor_time()
  audit = tree.audit()
  (audit, processor_time() - started)
}

fn processor_time() -> Duration {
  :ok(user, system, _) = Process.resource_usage() else panic("the system reports processor time")
  1us * (user + system)
}

// Each contradiction is just a total and its own day.
fn swapped_columns(is_day_first: Bool) {
  tree = stacks.running_totals(100_000, _ => 10, day => 10 * day, is_day_first)
  (audit, took) = timed_audit(tree)
  Console.print("running totals with their columns swapped: {took}")
  check(audit.findings.size == 99_999 and audit.set_aside.size == 199_998, "the counts")
  check(took < 5s, "the time for swapped columns")
}

// Counts the nodes between a contradiction's total and its parts, and all of their children.
fn nodes_to_go_through(tree: Tree, child_counts: [Int], contradiction: Contradiction) -> Int {
  var between = Set<Id>()
  for part in contradiction.parts {
    var id = part.node
    while tree.parent(id) is some(parent) and parent != contradiction.total.node {
      if between.has(parent) { break }
      between.add(parent)
      id = parent
    }
  }

  between.keys().sum(id => 1 + child_counts[Int(id)])
}

// Returns README.md's account of an audit's work: the tree, and then each contradiction's share.
fn described_work(tree: Tree, audit: Audit) -> Int {
  child_counts = tree.ids().map(id => Int(tree.children(id).size))
  tree.size()
    + audit.findings.sum(finding => nodes_to_go_through(tree, child_counts, finding.contradiction))
}

// Each tree is doubled for as long as README.md says that its audit is quick. A node usually takes
// under a microsecond, so the limit leaves room for a slow machine, but not for time that grows
// faster than it should.
fn drawn_trees() {
  for seed in 0..200 {
    for size in [1000, 2000, 4000, 8000, 16_000, 32_000] {
      tree = stacks.draw(u64(seed), size)
      (audit, took) = timed_audit(tree)
      work = described_work(tree, audit)
      check(
        took < 100ms + 10us * work,
        "the time for drawn tree {seed} of {size} nodes, which is {took}",
      )
      if work > 100_000 { break }
    }
  }
}

fn main() {
  drawn_trees()
  for is_day_first in [true, false] { swapped_columns(is_day_first) }
}
