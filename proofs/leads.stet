// Why following the best lead finds the largest parts first, so that each one blamed is needed.

part of totals

// Whether the lead is the node's own bound, if that's its low end in `below`, and is otherwise at
// least as large as each child's.
spec fn is_lead(node: Node, at: Int, range: Range, leads: [Lead], lead: Lead) -> Bool {
  Int(lead.branch) == at
    and if node.stated.low == range.low {
      Int(lead.node) == at and lead.value == range.low
    } else {
      Int(lead.node) > at
        and every child in node.children { child < leads.size and leads[child].value <= lead.value }
    }
}

// Whether the nodes after `top` have their leads, apart from those that are stale.
spec fn are_leads_except(
  tree: Tree,
  below: [Range],
  leads: [Lead],
  top: Int,
  stale: [Size],
) -> Bool {
  below.size == tree.nodes.size and leads.size == below.size and every at in 0..leads.size {
    if at > top and not stale.has(at) { is_lead(tree.nodes[at], at, below[at], leads, leads[at]) }
  }
}

// Whether these are leads from under `top`, with the best first.
spec fn are_pending(tree: Tree, leads: [Lead], top: Int, pending: [Lead]) -> Bool {
  is_heap(pending, is_blamed_before) and every lead in pending {
    top < Int(lead.branch) < leads.size
      and tree.is_under(Int(lead.branch), top)
      and lead == leads[Int(lead.branch)]
  }
}

spec fn pending_sizes(tree: Tree, pending: [Lead]) -> Int {
  pending.sum(lead => branch_size(tree, Int(lead.branch)))
}

spec fn pending_lows(pending: [Lead], below: [Range]) -> Int {
  pending.sum(lead => low_at(below, Int(lead.branch)))
}

spec fn pending_total(pending: [Lead], figures: [i128]) -> Int {
  pending.sum(lead => figure_at(figures, Int(lead.branch)))
}

// Whether `after` is `before` with the parts' leads added.
spec fn is_extended(leads: [Lead], before: [Lead], parts: [Size], after: [Lead]) -> Bool {
  (every lead in after {
    before.has(lead) or (parts.has(Int(lead.branch)) and leads.get(Int(lead.branch)) == lead)
  })
    and (every tree: Tree {
      pending_sizes(tree, after) == pending_sizes(tree, before) + branch_sizes(tree, parts)
    })
    and (every below: List<Range> {
      pending_lows(after, below) == pending_lows(before, below) + lows(parts, below)
    })
    and every figures: List<i128> {
      pending_total(after, figures) == pending_total(before, figures) + total_of(parts, figures)
    }
}

spec fn stated_low(tree: Tree, id: Id) -> Int { tree.nodes.get(Int(id))?.stated.low else 0 }

spec fn stated_lows(tree: Tree, ids: [Id]) -> Int { ids.sum(id => stated_low(tree, id)) }

spec fn blamed_total(ids: [Id], figures: [i128]) -> Int {
  ids.sum(id => figure_at(figures, Int(id)))
}
