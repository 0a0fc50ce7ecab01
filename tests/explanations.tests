import totals { Id, Side, Solution, Tree }
import ./model { SmallTree }
import ./planted

fn why(solution: Solution, id: Id, side: Side) -> Text {
  explanation = solution.explain(id, side) else return "no bound"
  "{explanation}"
}

test "a bound is traced up the tree and down its other branches" {
  var tree = Tree.new("All", :exact(100))
  north = tree.add(tree.root(), "North", :unknown)
  south = tree.add(tree.root(), "South", :unknown)
  harbor = tree.add(north, "Harbor", :unknown)
  hills = tree.add(north, "Hills", :at_most(25))
  _ = tree.add(south, "Delta", :rounded(20, 10, :half_up))
  _ = tree.add(south, "Dunes", :exact(6))
  solution = tree.solve()

  expect why(solution, harbor, :high)
    == "Harbor is at most 79, because All is at most 100, Delta is at least 15 and Dunes is at least 6"
  expect why(solution, harbor, :low)
    == "Harbor is at least 45, because All is at least 100, Hills is at most 25, "
      + "Delta is at most 24 and Dunes is at most 6"
  expect why(solution, south, :low)
    == "South is at least 21, because Delta is at least 15 and Dunes is at least 6"
  expect why(solution, hills, :high) == "Hills is at most 25, by its own entry"
  expect why(solution, hills, :low) == "Hills is at least 0, because no quantity is negative"
}

test "an entry of zero is cited for an upper bound, and not for a lower one" {
  var tree = Tree.new("All", :unknown)
  _ = tree.add(tree.root(), "North", :exact(0))
  south = tree.add(tree.root(), "South", :exact(5))
  expect why(tree.solve(), tree.root(), :low) == "All is at least 5, because South is at least 5"
  expect why(tree.solve(), tree.root(), :high)
    == "All is at most 5, because North is at most 0 and South is at most 5"

  tree.set_entry(south, :unknown)
  expect why(tree.solve(), tree.root(), :high) == "no bound"
}

test "a node's own entry is cited, even if its children or its parent give the same bound" {
  var tree = Tree.new("All", :exact(7))
  north = tree.add(tree.root(), "North", :exact(7))
  _ = tree.add(north, "Harbor", :exact(3))
  _ = tree.add(north, "Hills", :exact(4))
  expect why(tree.solve(), north, :low) == "North is at least 7, by its own entry"
  expect why(tree.solve(), north, :high) == "North is at most 7, by its own entry"
}

fn expect_explained(tree: Tree, id: Id, side: Side) {
  solution = tree.solve()
  end = solution.range(id).end(side)
  found = solution.explain(id, side)
  expect found?.bound.value == end
  explanation = found else return

  bound = explanation.bound
  expect bound.node == id and bound.name == tree.name(id) and bound.side == side
  expect bound.value
    == explanation.added.sum(cited => cited.value)
      - explanation.subtracted.sum(cited => cited.value)

  cited = explanation.added + explanation.subtracted
  expect cited.all(entry => model.is_stated(tree, entry))
  expect explanation.added.map(entry => entry.node).is_sorted()
  expect explanation.subtracted.map(entry => entry.node).is_sorted()
  if side == :low and bound.value == 0 {
    expect cited.is_empty()
  } else if model.is_stated(tree, bound) {
    expect cited == [bound]
  }

  expect model.keeping_only(tree, cited).solve().range(id).end(side) == end
  for at in 0..cited.size {
    fewer = cited[..at] + cited[at + 1..]
    expect model.keeping_only(tree, fewer).solve().range(id).end(side) != end
  }
}

test "in a small tree, the entries cited are enough, and each is needed" (small: SmallTree) {
  tree = small.build()
  if model.all_fillings(tree).is_empty() { return }
  for id in tree.ids() {
    for side in Side.all { expect_explained(tree, id, side) }
  }
}

test "in a larger tree, the entries cited are enough, and each is needed" (seed: u64) {
  tree = planted.plant(seed).tree
  for id in tree.ids() {
    for side in Side.all { expect_explained(tree, id, side) }
  }
}
