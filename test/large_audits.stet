// Audits a large table with many misprints, and then trees of a million nodes in the shapes that
// would take hours if an audit solved the tree again for each contradiction or each suspect, or its
// filling did for each figure that was set aside.
import totals { Id, Tree }
import ./checks { check, check_adds_up }
import ./shapes { Shape }

const size = 1_000_000

// The first town of every tenth district is misprinted.
fn national_table() {
  var tree = Tree.new("Total", :exact(1_000_000)), misprints = List<(Id, Id)>()
  for _ in 0..100 {
    region = tree.add(tree.root(), "Region", :exact(10_000))
    for number in 0..100 {
      district = tree.add(region, "District", :exact(100))
      is_misprinted = number % 10 == 0
      first = tree.add(district, "Town", :exact(if is_misprinted { 500 } else { 10 }))
      if is_misprinted { misprints.push((district, first)) }
      for _ in 1..10 { _ = tree.add(district, "Town", :exact(10)) }
    }
  }

  started = Clock.monotonic()
  audit = tree.audit()
  report = "{audit}"
  took = Clock.monotonic() - started
  Console.print("{tree.size()} nodes with {misprints.size} misprints: {took}")
  check(took < 5s, "the time")
  check(audit.findings.size == 1000 and audit.set_aside.size == 2000, "the counts")
  for at, (district, town) in misprints {
    check(audit.findings[at].contradiction.nodes() == [district, town], "a contradiction")
    check(audit.findings[at].suspects.map(suspect => suspect.node) == [town], "the suspects")
    check("{audit.solution.range(town)}" == "0 to 100", "a town's range")
  }

  filling = audit.filling_as_printed()
  check(
    misprints.all(((district, town)) => filling[district] == 100 and filling[town] == 10),
    "the filling",
  )

  finding = """
    District is at most 100, but its parts come to at least 500, because Town is at least 500
      Town may be wrong, and would have to be 10
    """
  check(report == List.filled(1000, Text(finding)).join("\n"), "the report")
}

fn check_audit(shape: Str, tree: Tree, contradictions: Int, suspects: Int) {
  started = Clock.monotonic()
  audit = tree.audit()
  check(audit.findings.size == contradictions, "the contradictions of {shape}")
  check(audit.findings.sum(finding => finding.suspects.size) == suspects, "the suspects of {shape}")
  check("{audit}".count("\n") + 1 == contradictions + suspects, "the report of {shape}")
  audited = Clock.monotonic()
  filling = audit.filling_as_printed()
  Console.print("{shape}: {audited - started}, and {Clock.monotonic() - audited} to fill it in")

  check_adds_up(tree, filling)
  moved = tree.ids().count(id => tree.entry(id) is :exact(shown) and filling[id] != shown)
  check(moved == contradictions, "that {shape} has one figure moved for each contradiction")
}

// The total is one more than its leaves can make up, so it and all of them are suspects.
fn one_contradiction(fan_out: Int) {
  shape = Shape { size, fan_out }
  leaves = shape.leaves()
  var tree = shape.with_leaves(:exact(1))
  tree.set_entry(tree.root(), :exact(leaves + 1))
  check_audit("one contradiction, with a fan-out of {fan_out}", tree, 1, leaves + 1)
}

// Every other node conflicts with its only child. The pairs are in a chain, or side by side.
fn many_contradictions(is_chain: Bool) {
  var tree = Tree.new("Total", :unknown), parent = tree.root()
  for _ in 0..size / 2 {
    total = tree.add(parent, "Total", :exact(1))
    part = tree.add(total, "Part", :exact(2))
    if is_chain { parent = part }
  }

  check_audit(if is_chain { "a chain of pairs" } else { "a row of pairs" }, tree, size / 2, size)
}

fn main() {
  national_table()
  for fan_out in [1, 10, size] { one_contradiction(fan_out) }
  for is_chain in [true, false] { many_contradictions(is_chain) }
}
