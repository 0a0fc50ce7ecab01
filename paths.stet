// Changes a contradiction's entries, and redoes just the part of the tree that depends on them.
//
// As far up as its total, changing those entries only changes `below` on the paths that lead from
// its parts to that total.

part of totals

// `nodes` has a contradiction's parts, and the nodes between them and its total, which is `top`.
// They're in the order that they were added.
type Paths { top: Size, nodes: List<Size> }

fn paths_under(tree: Tree, contradiction: Contradiction) -> Paths {
  proved require contradiction.is_in(tree)
  claim result.top == Int(contradiction.total.node) and result.are_in(tree)
  claim every part in contradiction.parts { result.nodes.has(Int(part.node)) }

  top = Int(contradiction.total.node)
  var seen = Set<Size>()
  for done, part in contradiction.parts {
    invariant every node in seen {
      top < node < tree.nodes.size
        and tree.nodes[node].parent is some(parent)
        and (parent == top or seen.has(parent))
    }

    invariant every i in 0..done { seen.has(Int(contradiction.parts[i].node)) }

    var at = Int(part.node)
    while at != top and not seen.has(at) {
      decreases at
      invariant at == top or tree.is_under(at, top)
      invariant every node in seen {
        top < node < tree.nodes.size
          and tree.nodes[node].parent is some(parent)
          and (parent == top or parent == at or seen.has(parent))
      }

      invariant every i in 0..done { seen.has(Int(contradiction.parts[i].node)) }
      invariant at == Int(part.node) or seen.has(Int(part.node))

      proof under_is_later(tree, at, top)
      seen.add(at)
      at = tree.nodes[at].parent else panic("a contradiction's parts are under its total")
    }
  }

  Paths { top, nodes: seen.keys().sorted() }
}

// Makes a contradiction's entries what they are in `source`, or unknown if there's no source.
fn replace_entries(edit tree: Tree, contradiction: Contradiction, source: read Tree?) {
  proved require contradiction.is_in(tree)
  proved require if source is some(given) { tree.has_shape_of(given) }
  claim if source is some(given) {
    is_put_back(old tree, tree, given, contradiction)
  } else {
    is_withdrawn(old tree, tree, contradiction)
  }

  ids = contradiction.nodes()
  for done, id in ids {
    invariant tree.has_shape_of(old tree)
    invariant every at, node in tree.nodes {
      if not any i in 0..done { Int(ids[i]) == at } {
        node.has_entry_of((old tree).nodes[at])
      } else if source is some(given) {
        node.has_entry_of(given.nodes[at])
      } else {
        node.is_blank()
      }
    }

    tree.nodes[id].stated = source?.nodes[id].stated else Range { low: 0, high: none }
    tree.nodes[id].entry = source?.nodes[id].entry else :unknown
  }
}

// Brings `below` up to date along the paths, after a change to entries that are on them.
fn pass_up_along(tree: Tree, paths: Paths, edit below: List<Range>) {
  proved require paths.are_in(tree), has_plan_under(tree, paths.top)
  proved require is_passed_up_except(tree, below, paths.top, paths.nodes)
  claim is_passed_up_from(tree.nodes, below, paths.top + 1)
  claim every at in 0..below.size { paths.nodes.has(at) or below[at] == (old below)[at] }

  for left, at in reverse paths.nodes {
    invariant is_passed_up_except(tree, below, paths.top, paths.nodes[..left])
    invariant every other in 0..below.size {
      paths.nodes.has(other) or below[other] == (old below)[other]
    }

    proof plan_leaves_no_conflict(tree, below, paths.top, at)
    range = passed_up(tree, below, at) else panic("nothing under the total conflicts")
    proof one_range_changes(tree, below, at, range)
    below[at] = range
  }
}
