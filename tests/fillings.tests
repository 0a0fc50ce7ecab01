import totals { Side, Tree }
import ./model { SmallTree }
import ./planted

test "a filling has the least total, and favors earlier children" {
  var tree = Tree.new("All", :between(10, 20))
  north = tree.add(tree.root(), "North", :at_most(6))
  _ = tree.add(tree.root(), "South", :unknown)
  east = tree.add(tree.root(), "East", :at_least(1))
  solution = tree.solve()
  expect solution.filling().items == [10, 6, 3, 1]
  expect solution.filling()[north] == 6
  expect solution.filling_at(north, :low)?.items == [10, 0, 9, 1]
  expect solution.filling_at(east, :high)?.items == [20, 0, 0, 20]
}

test "a total with no upper limit is still as small as it can be" {
  var tree = Tree.new("All", :at_least(5))
  expect tree.solve().filling().items == [5]

  _ = tree.add(tree.root(), "North", :unknown)
  south = tree.add(tree.root(), "South", :at_least(2))
  expect tree.solve().filling().items == [5, 3, 2]

  tree.set_entry(south, :at_least(8))
  expect tree.solve().filling().items == [8, 0, 8]
}

test "of the fillings with the least total, it gives earlier nodes most" (small: SmallTree) {
  tree = small.build()
  picked = model.first_of(model.all_fillings(tree)) else return
  expect tree.solve().filling().items == picked
}

test "a filling at a deep node's end keeps the totals above it as small as they can be" {
  var tree = Tree.new("All", :between(10, 20))
  north = tree.add(tree.root(), "North", :unknown)
  _ = tree.add(tree.root(), "South", :between(2, 5))
  harbor = tree.add(north, "Harbor", :unknown)
  hills = tree.add(north, "Hills", :at_most(4))
  solution = tree.solve()
  expect "{solution.range(harbor)}" == "1 to 18"
  expect solution.filling_at(harbor, :low)?.items == [10, 5, 5, 1, 4]
  expect solution.filling_at(harbor, :high)?.items == [20, 18, 2, 18, 0]
  expect solution.filling_at(hills, :low)?.items == [10, 5, 5, 5, 0]
}

test "no filling is at an end that doesn't exist" {
  tree = Tree.new("All", :at_least(5))
  expect tree.solve().filling_at(tree.root(), :high) is none
}

fn expect_fillings_agree(tree: Tree) {
  solution = tree.solve()
  expect model.agrees(tree, solution.filling().items)
  for id in tree.ids() {
    for side in Side.all {
      filling = solution.filling_at(id, side)
      expect filling.map(figures => figures[id]) == solution.range(id).end(side)
      if filling is some(figures) { expect model.agrees(tree, figures.items) }
    }
  }
}

test "a small tree has a filling at every end of every range" (small: SmallTree) {
  tree = small.build()
  if not model.all_fillings(tree).is_empty() { expect_fillings_agree(tree) }
}

test "a larger tree has them too, and its ranges hold the true figures" (seed: u64) {
  sample = planted.plant(seed)
  expect model.agrees(sample.tree, sample.truth)
  expect_fillings_agree(sample.tree)
  solution = sample.tree.solve()
  expect sample.tree.ids().all(id => solution.range(id).has(sample.truth[Int(id)]))
}
