// Checks the peak memory of audits that have many contradictions stacked over one branch.
import totals { Tree }
import unix { Process }
import ./checks { check }
import ./stacks

// Returns the most bytes that this program has used so far.
fn peak_memory() -> Int {
  :ok(_, _, bytes) = Process.resource_usage() else panic("the system reports memory use")
  bytes
}

fn check_audit(shape: Str, tree: Tree, contradictions: Int, set_aside: Int) {
  audit = tree.audit()
  Console.print("{shape}: a peak of {peak_memory() / 1_000_000} MB")
  check(audit.findings.size == contradictions, "the contradictions of {shape}")
  check(audit.set_aside.size == set_aside, "the entries set aside in {shape}")
  check(peak_memory() < 500_000_000, "the memory for {shape}")
}

fn unit_changes_halfway() {
  tree = stacks.running_totals(
    10_000,
    day => if day <= 5000 { 1000 * day } else { day },
    day => if day <= 5000 { 1000 } else { 1 },
  )
  check_audit("running totals whose unit changes", tree, 5000, 10_046)
}

fn chain_over_many_leaves() {
  var tree = Tree.new("Total", :exact(1)), last = tree.root()
  for _ in 1..1000 { last = tree.add(last, "Total", :exact(1)) }
  for _ in 0..100_000 { _ = tree.add(last, "Leaf", :exact(2)) }
  check_audit("a chain over many leaves", tree, 1000, 2000)
}

// The peak never falls, so this has to come before the larger trees.
fn drawn_trees() {
  size = 2000
  limit = peak_memory() + 4000 * size
  for seed in 0..200 {
    _ = stacks.draw(u64(seed), size).audit()
    check(peak_memory() <= limit, "the memory for drawn tree {seed}, which is {peak_memory()}")
  }

  Console.print("drawn trees: a peak of {peak_memory() / 1_000_000} MB")
}

fn main() {
  drawn_trees()
  unit_changes_halfway()
  chain_over_many_leaves()
}
