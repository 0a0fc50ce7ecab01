// An audit's own filling for publishing, which keeps the figures that were set aside where it can.
import totals { Entry, Id, Tree }
import ./by_hand
import ./model { SmallTree }
import ./planted
import ./tables { table_of, tens }

fn published(tree: Tree) -> List<i128> { tree.audit().filling_as_printed().items }

test "an audit's filling changes two figures for two misprints" {
  tree = table_of(:exact(100), [
    (0, :exact(60)),
    (0, :exact(40)),
    (1, :exact(25)),
    (1, :exact(53)),
    (2, :exact(110)),
    (2, :unknown),
  ])
  expect published(tree) == [100, 60, 40, 25, 35, 40, 0]
  expect tree.audit().solution.filling_as_printed().items == [100, 100, 0, 100, 0, 0, 0]
}

test "an audit's filling keeps a total, and then its earlier parts" {
  tree = table_of(:exact(100), [(0, :exact(60)), (0, :exact(45)), (1, :exact(25)), (1, :exact(35))])
  expect published(tree) == [100, 60, 40, 25, 35]
}

test "a rounded figure that was set aside can move out of its range" {
  tree = table_of(:exact(100), [(0, tens(90)), (0, tens(40)), (1, :exact(25)), (1, :exact(35))])
  expect tree.audit().set_aside == [Id(1), Id(3), Id(4)]
  expect published(tree) == [100, 60, 40, 25, 35]
}

test "a rounded entry that wasn't set aside comes first, and what still fits is kept" {
  tree = table_of(:exact(100), [(0, :exact(72)), (0, :exact(50)), (0, tens(30))])
  expect tree.audit().set_aside == [Id(0), Id(1), Id(2)]
  expect published(tree) == [100, 20, 50, 30]
}

test "a total that no longer fits gives way to a part that does" {
  tree = table_of(:exact(100), [(0, :exact(300)), (0, :exact(90)), (0, :exact(50))])
  expect published(tree) == [440, 300, 90, 50]
}

test "a bounded entry that was set aside has no say" {
  tree = table_of(:exact(100), [(0, :at_least(120)), (0, tens(30)), (0, :unknown)])
  expect published(tree) == [100, 70, 30, 0]
}

test "a figure that was set aside can be moved far past the largest Int" {
  top = Int.max_value()
  rows = List.filled(4, (0, Entry.exact(top)))
  expect published(table_of(:exact(1), rows)) == [4 * i128(top), top, top, top, top]
}

test "README.md's way to list what an audit's filling changed" {
  tree = table_of(:exact(100), [
    (0, :at_least(120)),
    (0, :exact(63)),
    (0, :exact(4)),
    (2, tens(30)),
    (2, tens(30)),
    (3, :exact(5)),
  ])
  filling = tree.audit().filling_as_printed()
  changed = tree.ids().filter(id => match tree.entry(id) {
    :exact(shown) | :rounded(shown, _, _) => filling[id] != shown
    else => not tree.entry(id).range().has(filling[id])
  })

  expect filling.items == [100, 33, 63, 4, 30, 33, 4]
  expect changed == [Id(1), Id(5), Id(6)]
}

test "later edits don't change an audit's filling" {
  var tree = table_of(:exact(100), [(0, :exact(72)), (0, :exact(50))])
  audit = tree.audit()
  tree.set_entry(tree.root(), :exact(122))
  expect audit.filling_as_printed().items == [100, 72, 28]
}

test "a small audit's filling is the one that a search of every filling picks" (small: SmallTree) {
  tree = small.build()
  aside = by_hand.entries_of(by_hand.contradictions(tree))
  rest = by_hand.without(tree, aside)
  fillings = model.best_for(model.rounded_figures(rest), model.all_fillings(rest))
  best = model.best_for(model.printed_figures(tree, aside), fillings)
  expect published(tree) == model.first_of(best)
}

test "a larger audit's filling is the one made by hand" (seed: u64) {
  tree = planted.misprinted(seed)
  aside = by_hand.entries_of(by_hand.contradictions(tree))
  rest = by_hand.without(tree, aside)
  rounded = by_hand.with_pins(rest, model.rounded_figures(rest))
  pinned = by_hand.with_pins(rounded, model.printed_figures(tree, aside))
  expect model.agrees(rest, published(tree))
  expect published(tree) == pinned.solve().filling().items
}

test "no figure that an audit's filling changes could simply have been left alone" (seed: u64) {
  tree = planted.misprinted(seed)
  figures = published(tree)
  printed = model.printed_figures(tree, tree.ids())

  // This has the entries that the filling still shows, and what it gives the rounded ones that
  // hold.
  var settled = copy tree.audit().solution.tree
  for (id, shown) in printed {
    if figures[Int(id)] == shown or settled.entry(id) is :rounded(..) {
      settled.set_entry(id, :exact(Int(figures[Int(id)])))
    }
  }

  solution = settled.solve()
  for (id, shown) in printed {
    expect figures[Int(id)] == shown or not solution.range(id).has(shown)
  }
}

test "with no contradiction, an audit's filling is the solution's" (seed: u64) {
  tree = planted.plant(seed).tree
  expect published(tree) == tree.solve().filling_as_printed().items
}
