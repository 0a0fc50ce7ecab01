// Fills in trees of a million nodes as they were printed: one deep, one wide and one balanced. That
// would take hours if each printed figure meant going through its ancestors or its siblings.
import ./checks { check, check_adds_up }
import ./shapes { Shape }

const size = 1_000_000
const unit = 1_000_000_000_000

// Each node has up to `fan_out` children, and every figure is rounded. They only add up if `leaf`,
// which is what each leaf really is, is a multiple of the unit.
fn run(fan_out: Int, leaf: Int) {
  shape = Shape { size, fan_out }
  var truth = List.filled_by(size, at => if shape.is_leaf(at) { leaf } else { 0 })
  for at in reverse 1..size { truth[shape.parent(at)] += truth[at] }
  shown = truth.map(value => (value + unit / 2) / unit * unit)
  tree = shape.build(at => :rounded(shown[at], unit, :half_up))

  solution = tree.solve()
  started = Clock.monotonic()
  filling = solution.filling_as_printed()
  took = Clock.monotonic() - started

  ids = tree.ids()
  check_adds_up(tree, filling)
  check(ids.all(id => solution.range(id).has(filling[id])), "a figure's range")

  moved = ids.count(id => filling[id] != shown[Int(id)])
  check(filling[tree.root()] == shown[0], "the grand total")
  check((moved == 0) == (leaf % unit == 0 or fan_out == 1), "which figures moved")
  Console.print("{size} nodes with a fan-out of {fan_out}, of which {moved} moved: {took}")
}

fn main() {
  for fan_out in [1, 10, size] {
    for leaf in [3 * unit, 3 * unit + unit / 7] { run(fan_out, leaf) }
  }
}
