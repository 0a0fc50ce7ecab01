import totals { Contradiction, Id, Tree }
import ./model { SmallTree }
import ./planted

fn contradiction_in(tree: Tree) -> Contradiction? {
  _ = tree.solve() catch contradiction { return contradiction }
  none
}

fn message(tree: Tree) -> Text { "{contradiction_in(tree) else return "consistent"}" }

test "when the parts are too large, only as many as it takes are blamed" {
  var tree = Tree.new("All", :exact(100))
  for _ in 0..200 { _ = tree.add(tree.root(), "Village", :exact(1)) }
  north = tree.add(tree.root(), "North", :unknown)
  city = tree.add(tree.root(), "City", :at_least(40))
  harbor = tree.add(north, "Harbor", :exact(61))
  expect contradiction_in(tree)?.nodes() == [tree.root(), city, harbor]
  expect message(tree)
    == "All is at most 100, but its parts come to at least 101, "
      + "because City is at least 40 and Harbor is at least 61"
}

test "when the parts are too small, every one is blamed, even a zero" {
  var tree = Tree.new("All", :rounded(100, 10, :half_up))
  north = tree.add(tree.root(), "North", :at_most(94))
  _ = tree.add(tree.root(), "South", :exact(0))
  expect message(tree)
    == "All is at least 95, but its parts come to at most 94, "
      + "because North is at most 94 and South is at most 0"

  tree.set_entry(north, :unknown)
  expect "{tree.solve().range(north)}" == "95 to 104"
}

test "a message can add up parts that come to more than an Int" {
  top = Int.max_value()
  var tree = Tree.new("All", :rounded(top, top, :down))
  for name in ["A", "B", "C"] { _ = tree.add(tree.root(), name, :exact(top)) }
  expect message(tree)
    == "All is at most 18446744073709551613, but its parts come to at least 18446744073709551614, "
      + "because A is at least {top} and B is at least {top}"
}

test "a contradiction in one branch doesn't blame anything outside it" {
  var tree = Tree.new("All", :exact(100))
  north = tree.add(tree.root(), "North", :exact(10))
  _ = tree.add(tree.root(), "South", :exact(90))
  harbor = tree.add(north, "Harbor", :exact(11))
  expect contradiction_in(tree)?.nodes() == [north, harbor]
}

test "of several contradictions, the one at the latest node is reported" {
  var tree = Tree.new("All", :at_most(5))
  north = tree.add(tree.root(), "North", :exact(10))
  harbor = tree.add(north, "Harbor", :exact(10))
  south = tree.add(tree.root(), "South", :exact(10))
  delta = tree.add(south, "Delta", :exact(9))
  docks = tree.add(harbor, "Docks", :exact(50))

  // Harbor's is deeper and larger, and has the latest part, but South was added after Harbor.
  expect contradiction_in(tree)?.nodes() == [south, delta]
  tree.set_entry(delta, :unknown)
  expect contradiction_in(tree)?.nodes() == [harbor, docks]
  tree.set_entry(docks, :unknown)
  expect contradiction_in(tree)?.nodes() == [tree.root(), north]
}

test "the largest parts are blamed first, and of equal ones the earliest" {
  var tree = Tree.new("All", :exact(10))
  parts = [2, 4, 4, 7, 4].map(figure => tree.add(tree.root(), "Part", :exact(figure)))
  expect contradiction_in(tree)?.nodes() == [tree.root(), parts[1], parts[3]]

  // Parts that only reach the total aren't over it.
  tree.set_entry(tree.root(), :exact(11))
  expect contradiction_in(tree)?.nodes() == [tree.root(), parts[1], parts[2], parts[3]]
}

test "figures that only disagree by their rounding don't conflict" {
  var tree = Tree.new("All", :rounded(100, 100, :nearest))
  for _ in 0..3 {
    _ = tree.add(tree.root(), "Part", :rounded(100, 100, :nearest))
  }

  expect tree.solve().known(tree.root()) == 150

  tree.set_entry(tree.root(), :rounded(100, 100, :half_up))
  expect tree.solve() fails Contradiction { .. }
}

fn expect_isolated(tree: Tree, contradiction: Contradiction, can_be_filled: fn(Tree) -> Bool) {
  cited = [contradiction.total] + contradiction.parts
  expect contradiction.nodes() == cited.map(bound => bound.node)
  expect cited.all(bound => model.is_stated(tree, bound))
  expect contradiction.nodes()[1..].is_sorted()
  expect not can_be_filled(model.keeping_only(tree, cited))
  for at in 0..cited.size {
    expect can_be_filled(model.keeping_only(tree, cited[..at] + cited[at + 1..]))
  }
}

test "no filling fits the entries blamed, and one fits if any is withdrawn" (small: SmallTree) {
  tree = small.build()
  contradiction = contradiction_in(tree) else return
  expect_isolated(tree, contradiction, blanked => not model.all_fillings(blanked).is_empty())
}

test "the total blamed is the latest node whose branch has no filling" (small: SmallTree) {
  tree = small.build()
  latest = tree.ids().last_where(id => model.all_fillings(model.branch(tree, id)).is_empty())
  expect contradiction_in(tree)?.total.node == latest
}

test "a misprint in a larger tree is among the entries blamed" (seed: u64) {
  sample = planted.plant(seed)
  solution = sample.tree.solve()
  for id in sample.tree.ids() {
    possible = solution.range(id)
    var misprints = List<i128>()
    if possible.low > 0 { misprints.push(possible.low - 1) }
    if possible.high is some(high) { misprints.push(high + 1) }
    for misprint in misprints {
      var tree = copy sample.tree
      tree.set_entry(id, :exact(Int(misprint)))

      // The entry that was replaced may have been all that ruled the misprint out.
      if model.allows(sample.tree.entry(id), misprint) { expect tree.solve() fails _ }
      contradiction = contradiction_in(tree) else continue
      expect contradiction.nodes().has(id)
      expect_isolated(tree, contradiction, blanked => contradiction_in(blanked) is none)
    }
  }
}

// Returns the entries that make up a node's lower bound, going only by its own branch.
fn lower_bounds(tree: Tree, id: Id) -> List<(Id, i128)> {
  own = tree.entry(id).range().low
  parts = tree.children(id).flat_map(child => lower_bounds(tree, child))
  if own >= parts.sum(part => part.1) { [(id, own)] } else { parts }
}

test "at any depth, the parts blamed are the largest, and of equal ones the earliest" (seed: u64) {
  var tree = planted.misprinted(seed)
  while contradiction_in(tree) is some(contradiction) {
    total = contradiction.total
    if total.side == :high {
      parts = tree.children(total.node).flat_map(child => lower_bounds(tree, child))
      var blamed = List<Id>(), sum: i128 = 0
      for (id, value) in parts.sorted_by(((id, value)) => (-value, id)) {
        if sum <= total.value { blamed.push(id) }
        sum += value
      }

      expect contradiction.parts.map(part => part.node) == blamed.sorted()
    }

    for id in contradiction.nodes() { tree.set_entry(id, :unknown) }
  }
}
