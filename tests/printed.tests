import totals { Entry, Id, Tree }
import ./by_hand
import ./model { SmallTree }
import ./planted

// Each row has the position of its parent, and its entry.
fn table_of(top: Entry, rows: [(Int, Entry)]) -> Tree {
  var tree = Tree.new("n0", top)
  for (parent, entry) in rows { _ = tree.add(Id(parent), "n{tree.size()}", entry) }
  tree
}

fn tens(shown: Int) -> Entry { :rounded(shown, 10, :half_up) }

fn hundreds(shown: Int) -> Entry { :rounded(shown, 100, :half_up) }

fn as_printed(tree: Tree) -> List<i128> { tree.solve().filling_as_printed().items }

test "a printed total stays, and that adds no knowledge" {
  tree =
    table_of(hundreds(1200), [(0, :exact(700)), (0, :unknown), (1, :exact(450)), (1, :unknown)])
  south = Id(2)
  solution = tree.solve()
  expect solution.filling_as_printed().items == [1200, 700, 500, 450, 250]
  expect solution.filling_as_printed()[south] == 500
  expect solution.filling().items == [1150, 700, 450, 450, 250]
  expect "{solution.range(south)}" == "450 to 549"
  expect solution.known(south) is none and solution.known(tree.root()) is none
}

test "printed figures that add up all stay" {
  tree = table_of(tens(100), [(0, tens(30)), (0, tens(50)), (0, tens(20))])
  expect as_printed(tree) == [100, 30, 50, 20]
  expect tree.solve().filling().items == [95, 34, 46, 15]
}

test "figures that were rounded down or up stay, and the total is as small as it can then be" {
  tree = table_of(:unknown, [
    (0, :rounded(300, 100, :down)),
    (0, :rounded(200, 100, :up)),
    (0, :at_least(5)),
  ])
  expect as_printed(tree) == [505, 300, 200, 5]
}

test "earlier children get as much as the printed figures leave" {
  tree = table_of(:rounded(1000, 100, :nearest), [
    (0, :between(100, 400)),
    (0, :unknown),
    (0, :rounded(300, 100, :half_even)),
  ])
  expect as_printed(tree) == [1000, 400, 300, 300]
}

test "a printed 0 stays" {
  tree = table_of(:exact(100), [(0, tens(60)), (0, :unknown), (1, tens(0)), (1, :unknown)])
  expect as_printed(tree) == [100, 60, 40, 0, 60]
}

test "a bounded entry has no printed figure" {
  tree = table_of(:between(10, 20), [(0, :at_most(4)), (0, :unknown)])
  expect as_printed(tree) == [10, 4, 6]
  expect tree.solve().filling().items == [10, 4, 6]
}

test "a printed figure that an audit set aside has no say" {
  tree = table_of(:exact(100), [
    (0, tens(90)),
    (0, tens(40)),
    (1, :exact(25)),
    (1, :exact(35)),
    (2, :exact(10)),
    (2, :unknown),
  ])
  audit = tree.audit()
  expect audit.set_aside == [Id(1), Id(3), Id(4)]
  expect audit.solution.filling_as_printed().items == [100, 60, 40, 60, 0, 10, 30]
}

test "printed figures that don't add up give way, the later parts first" {
  expect as_printed(table_of(tens(100), [(0, tens(30)), (0, tens(40)), (0, tens(40))]))
    == [100, 30, 35, 35]
}

test "a printed figure that has to move stays as near as it can" {
  expect as_printed(table_of(tens(100), [(0, tens(30)), (0, tens(30)), (0, tens(30))]))
    == [100, 32, 34, 34]
  expect as_printed(table_of(tens(100), [(0, :at_most(97))])) == [97, 97]
  expect as_printed(table_of(tens(100), [(0, :at_least(103))])) == [103, 103]
}

test "a printed figure can be moved past the largest Int" {
  top = Int.max_value()
  tree = table_of(:rounded(top, top, :down), [(0, :at_least(top)), (0, :rounded(7, 7, :up))])
  expect as_printed(tree) == [i128(top) + 7, top, 7]
}

test "a clash in one branch leaves another's printed figures alone" {
  tree = table_of(:unknown, [
    (0, :exact(63)),
    (0, tens(50)),
    (1, tens(30)),
    (1, tens(30)),
    (2, tens(20)),
    (2, :unknown),
  ])
  expect as_printed(tree) == [113, 63, 50, 30, 33, 20, 30]
}

test "a printed figure doesn't move if one that has to move can make room for it" {
  expect as_printed(table_of(:exact(1000), [(0, hundreds(900)), (0, tens(30)), (0, tens(30))]))
    == [1000, 940, 30, 30]
}

test "a child's whole branch comes before a later child, whenever its nodes were added" {
  tree = table_of(:exact(63), [(0, :unknown), (0, tens(30)), (1, tens(30))])
  expect as_printed(tree) == [63, 30, 33, 30]
}

test "a coarse total stays, even if most of its parts have to move" {
  tree = table_of(:rounded(10_000, 1000, :half_up), List.filled(104, (0, tens(100))))
  expect "{tree.solve().range(tree.root())}" == "9880 to 10499"
  figures = as_printed(tree)
  expect figures[0] == 10_000
  expect figures[1..] == List.filled(24, i128(100)) + List.filled(80, i128(95))
}

test "a tree of one rounded node is published as it was printed" {
  tree = table_of(:rounded(1300, 100, :half_even), [])
  expect "{tree.solve().range(tree.root())}" == "1251 to 1349"
  expect tree.solve().filling().items == [1251]
  expect as_printed(tree) == [1300]

  audit = tree.audit()
  expect "{audit}" == "No contradictions"
  expect audit.solution.filling_as_printed().items == [1300]
  expect audit.filling_as_printed().items == [1300]
}

test "a small tree's filling is the one that a search of every filling picks" (small: SmallTree) {
  tree = small.build()
  best = model.best_for(model.rounded_figures(tree), model.all_fillings(tree))
  picked = model.first_of(best) else return
  expect as_printed(tree) == picked
}

test "a larger tree's filling is consistent, and is the one made by hand" (seed: u64) {
  tree = planted.plant(seed).tree
  expect model.agrees(tree, as_printed(tree))
  expect as_printed(tree) == by_hand.filling_as_printed(tree)
}

test "so is an audit's" (seed: u64) {
  rest = planted.misprinted(seed).audit().solution
  expect model.agrees(rest.tree, rest.filling_as_printed().items)
  expect rest.filling_as_printed().items == by_hand.filling_as_printed(rest.tree)
}

test "with no rounded entry, the two fillings are the same" (seed: u64) {
  var tree = planted.plant(seed).tree
  for (id, _) in model.rounded_figures(tree) { tree.set_entry(id, :unknown) }
  expect as_printed(tree) == tree.solve().filling().items
}

fn published(tree: Tree) -> List<i128> { tree.audit().filling_as_printed().items }

test "an audit's filling changes two figures for two misprints" {
  tree = table_of(:exact(100), [
    (0, :exact(60)),
    (0, :exact(40)),
    (1, :exact(25)),
    (1, :exact(53)),
    (2, :exact(110)),
    (2, :unknown),
  ])
  expect published(tree) == [100, 60, 40, 25, 35, 40, 0]
  expect tree.audit().solution.filling_as_printed().items == [100, 100, 0, 100, 0, 0, 0]
}

test "an audit's filling keeps a total, and then its earlier parts" {
  tree = table_of(:exact(100), [(0, :exact(60)), (0, :exact(45)), (1, :exact(25)), (1, :exact(35))])
  expect published(tree) == [100, 60, 40, 25, 35]
}

test "a rounded figure that was set aside can move out of its range" {
  tree = table_of(:exact(100), [(0, tens(90)), (0, tens(40)), (1, :exact(25)), (1, :exact(35))])
  expect tree.audit().set_aside == [Id(1), Id(3), Id(4)]
  expect published(tree) == [100, 60, 40, 25, 35]
}

test "a rounded entry that wasn't set aside comes first, and what still fits is kept" {
  tree = table_of(:exact(100), [(0, :exact(72)), (0, :exact(50)), (0, tens(30))])
  expect tree.audit().set_aside == [Id(0), Id(1), Id(2)]
  expect published(tree) == [100, 20, 50, 30]
}

test "a total that no longer fits gives way to a part that does" {
  tree = table_of(:exact(100), [(0, :exact(300)), (0, :exact(90)), (0, :exact(50))])
  expect published(tree) == [440, 300, 90, 50]
}

test "a bounded entry that was set aside has no say" {
  tree = table_of(:exact(100), [(0, :at_least(120)), (0, tens(30)), (0, :unknown)])
  expect published(tree) == [100, 70, 30, 0]
}

test "a figure that was set aside can be moved far past the largest Int" {
  top = Int.max_value()
  rows = List.filled(4, (0, Entry.exact(top)))
  expect published(table_of(:exact(1), rows)) == [4 * i128(top), top, top, top, top]
}

test "README.md's way to list what an audit's filling changed" {
  tree = table_of(:exact(100), [
    (0, :at_least(120)),
    (0, :exact(63)),
    (0, :exact(4)),
    (2, tens(30)),
    (2, tens(30)),
    (3, :exact(5)),
  ])
  filling = tree.audit().filling_as_printed()
  changed = tree.ids().filter(id => match tree.entry(id) {
    :exact(shown) | :rounded(shown, _, _) => filling[id] != shown
    else => not tree.entry(id).range().has(filling[id])
  })

  expect filling.items == [100, 33, 63, 4, 30, 33, 4]
  expect changed == [Id(1), Id(5), Id(6)]
}

test "later edits don't change an audit's filling" {
  var tree = table_of(:exact(100), [(0, :exact(72)), (0, :exact(50))])
  audit = tree.audit()
  tree.set_entry(tree.root(), :exact(122))
  expect audit.filling_as_printed().items == [100, 72, 28]
}

test "a small audit's filling is the one that a search of every filling picks" (small: SmallTree) {
  tree = small.build()
  aside = by_hand.entries_of(by_hand.contradictions(tree))
  rest = by_hand.without(tree, aside)
  fillings = model.best_for(model.rounded_figures(rest), model.all_fillings(rest))
  best = model.best_for(model.printed_figures(tree, aside), fillings)
  expect published(tree) == model.first_of(best)
}

test "a larger audit's filling is the one made by hand" (seed: u64) {
  tree = planted.misprinted(seed)
  aside = by_hand.entries_of(by_hand.contradictions(tree))
  rest = by_hand.without(tree, aside)
  rounded = by_hand.with_pins(rest, model.rounded_figures(rest))
  pinned = by_hand.with_pins(rounded, model.printed_figures(tree, aside))
  expect model.agrees(rest, published(tree))
  expect published(tree) == pinned.solve().filling().items
}

test "no figure that an audit's filling changes could simply have been left alone" (seed: u64) {
  tree = planted.misprinted(seed)
  figures = published(tree)
  printed = model.printed_figures(tree, tree.ids())

  // This has the entries that the filling still shows, and what it gives the rounded ones that
  // hold.
  var settled = copy tree.audit().solution.tree
  for (id, shown) in printed {
    if figures[Int(id)] == shown or settled.entry(id) is :rounded(..) {
      settled.set_entry(id, :exact(Int(figures[Int(id)])))
    }
  }

  solution = settled.solve()
  for (id, shown) in printed {
    expect figures[Int(id)] == shown or not solution.range(id).has(shown)
  }
}

test "with no contradiction, an audit's filling is the solution's" (seed: u64) {
  tree = planted.plant(seed).tree
  expect published(tree) == as_printed(tree)
}
