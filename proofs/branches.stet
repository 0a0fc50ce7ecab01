// A node's branch is that node and all that's under it. Its children's branches don't overlap.

part of totals

// Returns 1 if the node is in the branch of `top`, and otherwise 0.
spec fn in_branch(tree: Tree, node: Int, top: Int) -> Int {
  decreases node
  claim 0 <= result <= 1 and if node < top { result == 0 }

  if node == top { return 1 }
  if not 0 <= node < tree.nodes.size { return 0 }
  parent = tree.nodes[node].parent else return 0
  in_branch(tree, parent, top)
}

spec fn in_branches(tree: Tree, node: Int, parts: [Size]) -> Int {
  parts.sum(part => in_branch(tree, node, part))
}

// Any other node in a branch is in just one child's.
proof fn branch_splits(tree: Tree, node: Size, top: Size) {
  require node < tree.nodes.size, top < tree.nodes.size
  decreases node
  claim in_branches(tree, node, tree.nodes[top].children)
    == if node == top { 0 } else { in_branch(tree, node, top) }

  if node > top and tree.nodes[node].parent is some(parent) { branch_splits(tree, parent, top) }
}

// Counts the nodes before `end` that are in the branch of `top`.
spec fn branch_size_to(tree: Tree, top: Int, end: Int) -> Int {
  claim 0 <= result <= max(end, 0)

  if end <= 0 {
    0
  } else {
    branch_size_to(tree, top, end - 1) + in_branch(tree, end - 1, top)
  }
}

spec fn branch_size(tree: Tree, top: Int) -> Int { branch_size_to(tree, top, tree.nodes.size) }

spec fn branch_sizes(tree: Tree, parts: [Size]) -> Int {
  parts.sum(part => branch_size(tree, part))
}

proof fn children_are_smaller_to(tree: Tree, top: Size, end: Size) {
  require top < tree.nodes.size, end <= tree.nodes.size
  decreases end
  claim tree.nodes[top].children.sum(part => branch_size_to(tree, part, end))
    == branch_size_to(tree, top, end) - if top < end { 1 } else { 0 }

  if end > 0 {
    children_are_smaller_to(tree, top, end - 1)
    branch_splits(tree, end - 1, top)
  }
}

proof fn children_are_smaller(tree: Tree, top: Size) {
  require top < tree.nodes.size
  claim branch_sizes(tree, tree.nodes[top].children) == branch_size(tree, top) - 1

  children_are_smaller_to(tree, top, tree.nodes.size)
}
