// Runs every call on trees of a million nodes: one deep, one wide and one balanced. The figures are
// as large as an entry can be, so this also shows that their sums fit.
import totals { Id, Side }
import ./checks { check }
import ./shapes { Shape }

const size = 1_000_000

// Each node has up to `fan_out` children, and only the leaves have entries.
fn run(fan_out: Int) {
  started = Clock.monotonic()
  top = Int.max_value()
  shape = Shape { size, fan_out }
  leaves = shape.leaves()
  var tree = shape.with_leaves(:between(top - 1, top))

  root = tree.root()
  last = Id(size - 1)
  solution = tree.solve()
  check(solution.range(root).high == i128(top) * leaves, "the total's range")
  check(solution.filling()[root] == i128(top - 1) * leaves, "the filling")
  for side in Side.all {
    check(solution.explain(root, side)?.added.size == leaves, "the total's explanation")
    filling = solution.filling_at(last, side)
    check(
      filling.map(figures => figures[last]) == solution.range(last).end(side),
      "an end's filling",
    )
  }

  // Every leaf is needed to show that the total is too large for them.
  for id in tree.ids() {
    if tree.entry(id) != :unknown { tree.set_entry(id, :at_most(1)) }
  }

  tree.set_entry(root, :exact(leaves + 1))
  var blamed = 0
  _ = tree.solve() catch contradiction { blamed = contradiction.nodes().size }
  check(blamed == leaves + 1, "the contradiction")

  // Now the last leaf's lower bound comes from the root, and from every other leaf.
  tree.set_entry(root, :exact(leaves))
  check(tree.solve().explain(last, :low)?.subtracted.size == leaves - 1, "a leaf's explanation")
  Console.print("{size} nodes with a fan-out of {fan_out}: {Clock.monotonic() - started}")
}

fn main() {
  for fan_out in [1, 10, size] { run(fan_out) }
}
