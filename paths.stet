// Redoes just the part of a tree that depends on a contradiction's entries.
//
// As far up as its total, changing those entries only changes `below` on the paths that lead from
// its parts to that total.

part of totals

// `nodes` has a contradiction's parts, and the nodes between them and its total, which is `top`.
// They're in the order that they were added.
type Paths { top: Size, nodes: List<Size> }

fn paths_under(tree: Tree, contradiction: Contradiction) -> Paths {
  proved require contradiction.is_within(tree)
  claim result.top == Int(contradiction.total.node) and result.are_in(tree)
  claim every part in contradiction.parts { result.nodes.has(Int(part.node)) }

  top = Int(contradiction.total.node)
  var seen = Set<Size>()
  for done, part in contradiction.parts {
    invariant every node in seen {
      top < node < tree.nodes.size
        and tree.nodes[node].parent is some(parent)
        and (parent == top or seen.has(parent))
    }

    invariant every i in 0..done { seen.has(Int(contradiction.parts[i].node)) }

    var at = Int(part.node)
    while at != top and not seen.has(at) {
      decreases at
      invariant at == top or tree.is_under(at, top)
      invariant every node in seen {
        top < node < tree.nodes.size
          and tree.nodes[node].parent is some(parent)
          and (parent == top or parent == at or seen.has(parent))
      }

      invariant every i in 0..done { seen.has(Int(contradiction.parts[i].node)) }
      invariant at == Int(part.node) or seen.has(Int(part.node))

      proof under_is_later(tree, at, top)
      seen.add(at)
      at = tree.nodes[at].parent else panic("a contradiction's parts are under its total")
    }
  }

  Paths { top, nodes: seen.keys().sorted() }
}

// Brings `below` up to date along the paths, after a change to entries that are on them.
fn pass_up_along(tree: Tree, paths: Paths, edit below: List<Range>) {
  proved require paths.are_in(tree), has_plan_under(tree, paths.top)
  proved require is_passed_up_except(tree, below, paths.top, paths.nodes)
  claim is_passed_up_from(tree.nodes, below, paths.top + 1)
  claim every at in 0..below.size { paths.nodes.has(at) or below[at] == (old below)[at] }

  for left, at in reverse paths.nodes {
    invariant is_passed_up_except(tree, below, paths.top, paths.nodes[..left])
    invariant every other in 0..below.size {
      paths.nodes.has(other) or below[other] == (old below)[other]
    }

    proof plan_leaves_no_conflict(tree, below, paths.top, at)
    range = passed_up(tree, below, at) else panic("nothing under the total conflicts")
    proof one_range_changes(tree, below, at, range)
    below[at] = range
  }
}
