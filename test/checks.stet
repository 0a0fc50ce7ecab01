// The checks that the scripts share. One that doesn't hold fails its script.
import totals { Filling, Tree }

pub data Mismatch { what: Text }

pub fn check(holds: Bool, what: Str) {
  if not holds { fail Mismatch { what } }
}

pub fn check_adds_up(tree: Tree, filling: Filling) {
  for id in tree.ids() {
    children = tree.children(id)
    check(children.is_empty() or filling[id] == children.sum(child => filling[child]), "a sum")
  }
}
