// Checks that audits of stacked contradictions do no more work than README.md describes.
import totals { Audit, Tree }
import unix { Process }
import ./stacks { check }

// Audits a tree, and says how much processor time that took, which other programs hardly affect.
fn timed_audit(tree: Tree) -> (Audit, Duration) {
  started = processor_time()
  audit = tree.audit()
  (audit, processor_time() - started)
}

fn processor_time() -> Duration {
  :ok(user, system, _) = Process.resource_usage() else panic("the system reports processor time")
  1us * (user + system)
}

// Each contradiction is just a total and its own day.
fn swapped_columns(is_day_first: Bool) {
  tree = stacks.running_totals(100_000, _ => 10, day => 10 * day, is_day_first)
  (audit, took) = timed_audit(tree)
  Console.print("running totals with their columns swapped: {took}")
  check(audit.findings.size == 99_999 and audit.set_aside.size == 199_998, "the counts")
  check(took < 5s, "the time for swapped columns")
}

fn main() {
  for is_day_first in [true, false] { swapped_columns(is_day_first) }
}
