import totals { Entry, Id, Tree }
import ./model { SmallTree }

test "a tree gives back what was put in it" {
  var tree = Tree.new("All", :exact(10))
  north = tree.add(tree.root(), "North", :unknown)
  south = tree.add(tree.root(), "South", :at_most(4))
  harbor = tree.add(north, "Harbor", :between(1, 2))

  expect tree.size() == 4 and tree.ids() == [tree.root(), north, south, harbor]
  expect tree.ids().map(id => Int(id)) == [0, 1, 2, 3]
  expect tree.name(south) == "South" and tree.entry(south) == :at_most(4)
  expect tree.children(tree.root()) == [north, south] and tree.children(south).is_empty()
  expect tree.parent(harbor) == north and tree.parent(tree.root()) is none

  tree.set_entry(south, :exact(3))
  expect tree.entry(south) == :exact(3)
}

test "an invalid entry changes nothing" {
  expect Tree.new("All", :exact(-1)) fails :negative

  var tree = Tree.new("All", :exact(10))
  expect tree.add(tree.root(), "North", :between(2, 1)) fails :low_above_high
  expect tree.set_entry(tree.root(), :rounded(15, 10, :up)) fails :not_a_multiple_of_unit
  expect tree.size() == 1 and tree.children(tree.root()).is_empty()
  expect tree.entry(tree.root()) == :exact(10)
}

fn rows(tree: Tree) -> List<(Text, Entry, Id?, List<Id>)> {
  tree.ids().map(id => (Text(tree.name(id)), tree.entry(id), tree.parent(id), tree.children(id)))
}

test "setting an entry changes that entry and nothing else" (small: SmallTree, entry: Entry) {
  before = small.build()
  for id in before.ids() {
    var tree = copy before, expected = rows(before)
    expected[Int(id)].1 = entry
    tree.set_entry(id, entry) catch _ { expected = rows(before) }
    expect rows(tree) == expected
  }
}
