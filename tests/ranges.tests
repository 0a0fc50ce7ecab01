import totals { Contradiction, Range, Tree }
import ./model { SmallTree }

fn shown_ranges(tree: Tree) -> List<Text> {
  solution = tree.solve()
  tree.ids().map(id => "{solution.range(id)}")
}

test "a blank total is the sum of its parts" {
  var tree = Tree.new("All", :unknown)
  _ = tree.add(tree.root(), "North", :exact(3))
  _ = tree.add(tree.root(), "South", :exact(4))
  expect tree.solve().known(tree.root()) == 7
}

test "one blank part is what the others leave, however far down it is" {
  var tree = Tree.new("All", :exact(100))
  north = tree.add(tree.root(), "North", :unknown)
  _ = tree.add(tree.root(), "South", :exact(30))
  harbor = tree.add(north, "Harbor", :unknown)
  _ = tree.add(north, "Hills", :exact(25))
  expect tree.solve().known(harbor) == 45
}

test "rounded figures narrow each other" {
  var tree = Tree.new("All", :rounded(30, 10, :half_up))
  _ = tree.add(tree.root(), "North", :rounded(10, 10, :half_up))
  _ = tree.add(tree.root(), "South", :rounded(10, 10, :half_up))
  expect shown_ranges(tree) == ["25 to 28", "11 to 14", "11 to 14"]
}

test "a part with no upper limit leaves its total without one" {
  var tree = Tree.new("All", :at_least(10))
  _ = tree.add(tree.root(), "North", :unknown)
  _ = tree.add(tree.root(), "South", :at_most(4))
  expect shown_ranges(tree) == ["at least 10", "at least 6", "0 to 4"]
}

test "a second report of a total goes on an only child, with the parts under that" {
  var tree = Tree.new("All", :rounded(700, 100, :half_up))
  again = tree.add(tree.root(), "All, by another report", :at_least(720))
  _ = tree.add(again, "North", :exact(450))
  _ = tree.add(again, "South", :unknown)
  expect shown_ranges(tree) == ["720 to 749", "720 to 749", "450", "270 to 299"]
}

test "totals can be larger than an Int" {
  var tree = Tree.new("All", :unknown)
  for _ in 0..3 { _ = tree.add(tree.root(), "Part", :exact(Int.max_value())) }
  expect tree.solve().known(tree.root()) == i128(Int.max_value()) * 3
}

test "a solution isn't changed by later edits to its tree" {
  var tree = Tree.new("All", :exact(1))
  solution = tree.solve()
  tree.set_entry(tree.root(), :exact(2))
  expect solution.known(tree.root()) == 1 and solution.tree.entry(tree.root()) == :exact(1)
  expect tree.solve().known(tree.root()) == 2
}

test "the ranges are those of trying every filling" (small: SmallTree) {
  tree = small.build()
  fillings = model.all_fillings(tree)
  if fillings.is_empty() {
    expect tree.solve() fails Contradiction { .. }
    return
  }

  solution = tree.solve()
  for id in tree.ids() {
    values = fillings.map(figures => figures[Int(id)])
    low = values.min() else panic("there is a filling")
    high = if model.is_unbounded(tree, fillings, id) { none } else { values.max() }
    expect solution.range(id) == Range { low, high }
    if high is some(top) { expect Set.of(values).size == top - low + 1 }
    expect solution.known(id) == if values.all(value => value == low) { some(low) } else { none }
  }
}
