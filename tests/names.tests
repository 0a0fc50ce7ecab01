import totals { Id, Side, Tree }
import ./model { SmallTree }

test "a line break in a name is printed as a space, and reads back as it was" {
  var tree = Tree.new("All\nages", :exact(10))
  _ = tree.add(tree.root(), "Under\r\n18", :exact(4))
  _ = tree.add(tree.root(), "Adults", :exact(8))
  expect tree.name(tree.root()) == "All\nages"
  expect "{tree.audit()}" == """
    All ages is at most 10, but its parts come to at least 12, because Under 18 is at least 4 and Adults is at least 8
      All ages may be wrong, and would have to be 12
      Under 18 may be wrong, and would have to be 2
      Adults may be wrong, and would have to be 6
    """
}

test "parts that share a name each get their own line in a report" {
  var tree = Tree.new("Total", :exact(100))
  _ = tree.add(tree.root(), "Other", :exact(30))
  _ = tree.add(tree.root(), "Farms", :exact(20))
  _ = tree.add(tree.root(), "Other", :exact(10))
  audit = tree.audit()
  expect audit.filling_as_printed().items == [100, 30, 20, 50]
  expect "{audit}" == """
    Total is at least 100, but its parts come to at most 60, because Other is at most 30, Farms is at most 20 and Other is at most 10
      Total may be wrong, and would have to be 60
      Other may be wrong, and would have to be 70
      Farms may be wrong, and would have to be 60
      Other may be wrong, and would have to be 50
    """
}

table Piece | written: Str | printed: Str {
  letter    | "é"          | "é"
  space     | " "          | " "
  tab       | "\t"         | "\t"
  lf        | "\n"         | " "
  cr        | "\r"         | " "
  cr_lf     | "\r\n"       | " "
}

// A CR that's followed by an LF is part of the same line break.
fn printed(pieces: [Piece]) -> Text {
  var text = ""
  for at, piece in pieces {
    if not (piece == :cr and pieces.get(at + 1) == :lf) { text.add(piece.printed) }
  }

  text
}

// Returns the same tree, with this name for every node.
fn renamed(tree: Tree, name: Str) -> Tree {
  var named = Tree.new(name, tree.entry(tree.root()))
  for id in tree.ids() {
    if tree.parent(id) is some(parent) { _ = named.add(parent, name, tree.entry(id)) }
  }

  named
}

// Returns everything that the package can print about a tree.
fn messages(tree: Tree) -> List<Text> {
  audit = tree.audit()
  var found: List<Text> = ["{audit}"]
  _ = tree.solve() catch contradiction { found.push("{contradiction}") }
  for finding in audit.findings {
    found.append(["{finding}", "{finding.contradiction.total}"])
    found.append(finding.suspects.map(suspect => "{suspect}"))
  }

  for id in tree.ids() {
    for side in Side.all {
      if audit.solution.explain(id, side) is some(why) { found.push("{why}") }
    }
  }

  found
}

// Returns every name that the package gives back.
fn names(tree: Tree) -> List<Text> {
  audit = tree.audit()
  var found = tree.ids().map(id => Text(audit.solution.tree.name(id)))
  for finding in audit.findings {
    found.push(finding.contradiction.total.name)
    found.append(finding.contradiction.parts.map(part => part.name))
    found.append(finding.suspects.map(suspect => suspect.name))
  }

  if audit.solution.explain(Id(0), :low) is some(why) { found.push(why.bound.name) }
  found
}

test "every message has a space for each line break in a name" (small: SmallTree, pieces: [Piece]) {
  name = pieces.map(piece => piece.written).join("")
  tree = renamed(small.build(), name)
  expect messages(tree) == messages(renamed(tree, printed(pieces)))
  expect names(tree).all(other => other == name)
}
