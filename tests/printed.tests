// A solution's filling for publishing. An audit's own is in printed_after_audit.tests.
import totals { Id, Tree }
import ./by_hand
import ./model { SmallTree }
import ./planted
import ./tables { hundreds, table_of, tens }

fn as_printed(tree: Tree) -> List<i128> { tree.solve().filling_as_printed().items }

test "a printed total stays, and that adds no knowledge" {
  tree =
    table_of(hundreds(1200), [(0, :exact(700)), (0, :unknown), (1, :exact(450)), (1, :unknown)])
  south = Id(2)
  solution = tree.solve()
  expect solution.filling_as_printed().items == [1200, 700, 500, 450, 250]
  expect solution.filling_as_printed()[south] == 500
  expect solution.filling().items == [1150, 700, 450, 450, 250]
  expect "{solution.range(south)}" == "450 to 549"
  expect solution.known(south) is none and solution.known(tree.root()) is none
}

test "printed figures that add up all stay" {
  tree = table_of(tens(100), [(0, tens(30)), (0, tens(50)), (0, tens(20))])
  expect as_printed(tree) == [100, 30, 50, 20]
  expect tree.solve().filling().items == [95, 34, 46, 15]
}

test "figures that were rounded down or up stay, and the total is as small as it can then be" {
  tree = table_of(:unknown, [
    (0, :rounded(300, 100, :down)),
    (0, :rounded(200, 100, :up)),
    (0, :at_least(5)),
  ])
  expect as_printed(tree) == [505, 300, 200, 5]
}

test "earlier children get as much as the printed figures leave" {
  tree = table_of(:rounded(1000, 100, :nearest), [
    (0, :between(100, 400)),
    (0, :unknown),
    (0, :rounded(300, 100, :half_even)),
  ])
  expect as_printed(tree) == [1000, 400, 300, 300]
}

test "a printed 0 stays" {
  tree = table_of(:exact(100), [(0, tens(60)), (0, :unknown), (1, tens(0)), (1, :unknown)])
  expect as_printed(tree) == [100, 60, 40, 0, 60]
}

test "a bounded entry has no printed figure" {
  tree = table_of(:between(10, 20), [(0, :at_most(4)), (0, :unknown)])
  expect as_printed(tree) == [10, 4, 6]
  expect tree.solve().filling().items == [10, 4, 6]
}

test "in the filling of an audit's solution, a figure that was set aside has no say" {
  tree = table_of(:exact(100), [
    (0, tens(90)),
    (0, tens(40)),
    (1, :exact(25)),
    (1, :exact(35)),
    (2, :exact(10)),
    (2, :unknown),
  ])
  audit = tree.audit()
  expect audit.set_aside == [Id(1), Id(3), Id(4)]
  expect audit.solution.filling_as_printed().items == [100, 60, 40, 60, 0, 10, 30]
}

test "printed figures that don't add up give way, the later parts first" {
  expect as_printed(table_of(tens(100), [(0, tens(30)), (0, tens(40)), (0, tens(40))]))
    == [100, 30, 35, 35]
}

test "a printed figure that has to move stays as near as it can" {
  expect as_printed(table_of(tens(100), [(0, tens(30)), (0, tens(30)), (0, tens(30))]))
    == [100, 32, 34, 34]
  expect as_printed(table_of(tens(100), [(0, :at_most(97))])) == [97, 97]
  expect as_printed(table_of(tens(100), [(0, :at_least(103))])) == [103, 103]
}

test "a printed figure can be moved past the largest Int" {
  top = Int.max_value()
  tree = table_of(:rounded(top, top, :down), [(0, :at_least(top)), (0, :rounded(7, 7, :up))])
  expect as_printed(tree) == [i128(top) + 7, top, 7]
}

test "a clash in one branch leaves another's printed figures alone" {
  tree = table_of(:unknown, [
    (0, :exact(63)),
    (0, tens(50)),
    (1, tens(30)),
    (1, tens(30)),
    (2, tens(20)),
    (2, :unknown),
  ])
  expect as_printed(tree) == [113, 63, 50, 30, 33, 20, 30]
}

test "a printed figure doesn't move if one that has to move can make room for it" {
  expect as_printed(table_of(:exact(1000), [(0, hundreds(900)), (0, tens(30)), (0, tens(30))]))
    == [1000, 940, 30, 30]
}

test "a child's whole branch comes before a later child, whenever its nodes were added" {
  tree = table_of(:exact(63), [(0, :unknown), (0, tens(30)), (1, tens(30))])
  expect as_printed(tree) == [63, 30, 33, 30]
}

test "a coarse total stays, even if most of its parts have to move" {
  tree = table_of(:rounded(10_000, 1000, :half_up), List.filled(104, (0, tens(100))))
  expect "{tree.solve().range(tree.root())}" == "9880 to 10499"
  figures = as_printed(tree)
  expect figures[0] == 10_000
  expect figures[1..] == List.filled(24, i128(100)) + List.filled(80, i128(95))
}

test "a tree of one rounded node is published as it was printed" {
  tree = table_of(:rounded(1300, 100, :half_even), [])
  expect "{tree.solve().range(tree.root())}" == "1251 to 1349"
  expect tree.solve().filling().items == [1251]
  expect as_printed(tree) == [1300]

  audit = tree.audit()
  expect "{audit}" == "No contradictions"
  expect audit.solution.filling_as_printed().items == [1300]
  expect audit.filling_as_printed().items == [1300]
}

test "a small tree's filling is the one that a search of every filling picks" (small: SmallTree) {
  tree = small.build()
  best = model.best_for(model.rounded_figures(tree), model.all_fillings(tree))
  picked = model.first_of(best) else return
  expect as_printed(tree) == picked
}

test "a larger tree's filling is consistent, and is the one made by hand" (seed: u64) {
  tree = planted.plant(seed).tree
  expect model.agrees(tree, as_printed(tree))
  expect as_printed(tree) == by_hand.filling_as_printed(tree)
}

test "the filling of an audit's solution is consistent, and is the one made by hand" (seed: u64) {
  rest = planted.misprinted(seed).audit().solution
  expect model.agrees(rest.tree, rest.filling_as_printed().items)
  expect rest.filling_as_printed().items == by_hand.filling_as_printed(rest.tree)
}

test "with no rounded entry, the two fillings are the same" (seed: u64) {
  var tree = planted.plant(seed).tree
  for (id, _) in model.rounded_figures(tree) { tree.set_entry(id, :unknown) }
  expect as_printed(tree) == tree.solve().filling().items
}
