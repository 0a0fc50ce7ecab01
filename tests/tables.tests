// Writes small tables briefly, for tests that don't need their names.
import totals { Entry, Id, Tree }

// Each row has the position of its parent, and its entry.
pub fn table_of(top: Entry, rows: [(Int, Entry)]) -> Tree {
  var tree = Tree.new("n0", top)
  for (parent, entry) in rows { _ = tree.add(Id(parent), "n{tree.size()}", entry) }
  tree
}

pub fn tens(shown: Int) -> Entry { :rounded(shown, 10, :half_up) }

pub fn hundreds(shown: Int) -> Entry { :rounded(shown, 100, :half_up) }
