import totals { Tree }

test "a line break in a name is printed as a space, and reads back as it was" {
  var tree = Tree.new("All\nages", :exact(10))
  _ = tree.add(tree.root(), "Under\r\n18", :exact(4))
  _ = tree.add(tree.root(), "Adults", :exact(8))
  expect tree.name(tree.root()) == "All\nages"
  expect "{tree.audit()}" == """
    All ages is at most 10, but its parts come to at least 12, because Under 18 is at least 4 and Adults is at least 8
      All ages may be wrong, and would have to be 12
      Under 18 may be wrong, and would have to be 2
      Adults may be wrong, and would have to be 6
    """
}
