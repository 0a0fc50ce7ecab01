// Picks which parts to blame when they come to more than their total.
//
// The largest are blamed first, and there may be far more under a total than it takes. So each node
// has a lead, which is the part in its branch that would be blamed first. A search that follows the
// best lead only goes into a branch if it will blame something there.

part of totals

// Of the stated bounds that add up to the low end of `branch` in `below`, the largest is `value`,
// and the earliest that's so large is at `node`.
type Lead { branch: Id, node: Id, value: i128 }

fn is_blamed_before(a: Lead, b: Lead) -> Bool {
  a.value > b.value or (a.value == b.value and a.node < b.node)
}

// Returns a node's lead, given those of its children.
fn lead_of(tree: Tree, below: [Range], leads: [Lead], at: Size) -> Lead {
  proved require at < tree.nodes.size, is_passed_up_from(tree.nodes, below, at)
  proved require leads.size == below.size,
    every child in tree.nodes[at].children { Int(leads[child].node) >= child }
  claim is_lead(tree.nodes[at], at, below[at], leads, result)

  node = tree.nodes[at]
  var best = Lead { branch: Id(at), node: Id(at), value: node.stated.low }
  if node.stated.low == below[at].low { return best }

  for done, child in node.children {
    invariant every i in 0..done { leads[node.children[i]].value <= best.value }
    invariant done == 0 or Int(best.node) > at

    if done == 0 or is_blamed_before(leads[child], best) { best = leads[child] }
  }

  Lead { ..best, branch: Id(at) }
}

// Makes room for each node's lead. A pass up the tree has to set one before it's read.
fn placeholder_leads(tree: Tree) -> List<Lead> {
  List.filled(tree.nodes.size, Lead { branch: Id(0), node: Id(0), value: 0 })
}

// Returns the leads of the nodes from `start` on. The others are only placeholders.
fn leads_from(tree: Tree, below: [Range], start: Size) -> List<Lead> {
  proved require start <= tree.nodes.size, is_passed_up_from(tree.nodes, below, start)
  claim are_leads_except(tree, below, result, start - 1, [])

  var leads = placeholder_leads(tree)
  for at in reverse start..tree.nodes.size {
    invariant are_leads_except(tree, below, leads, at - 1, [])

    leads[at] = lead_of(tree, below, leads, at)
  }

  leads
}

// Brings the leads up to date, after a change to entries and ranges that are on the paths.
fn update_leads_along(tree: Tree, below: [Range], paths: Paths, edit leads: List<Lead>) {
  proved require paths.are_in(tree), are_leads_except(tree, below, leads, paths.top, paths.nodes)
  proved require is_passed_up_from(tree.nodes, below, paths.top + 1)
  claim are_leads_except(tree, below, leads, paths.top, [])

  for left, at in reverse paths.nodes {
    invariant are_leads_except(tree, below, leads, paths.top, paths.nodes[..left])

    leads[at] = lead_of(tree, below, leads, at)
  }
}

// Returns only as many of the largest lower bounds under `top` as it takes to add up to more than
// `limit`, in the order that their nodes were added.
fn fewest_exceeding(
  tree: Tree,
  below: [Range],
  leads: [Lead],
  top: Size,
  limit: i128,
) -> List<Bound> {
  proved require top < tree.nodes.size, is_passed_up_from(tree.nodes, below, top + 1)
  proved require are_leads_except(tree, below, leads, top, [])
  proved require 0 <= limit <= entry_limit, limit < lows(tree.nodes[top].children, below)
  claim tree.states_all(result, :low) and is_in_node_order(result) and all_restrict(result)
  claim value_of(result) > limit
    and every bound in result { value_of(result) - bound.value <= limit }
  claim every bound in result { tree.is_under(Int(bound.node), top) }
  claim every figures: List<i128> {
    if tree.adds_up(figures) { cited_total(result, figures) <= figures[top] }
  }

  var pending = Heap<Lead>(), blamed = List<Id>(), total: i128 = 0
  follow(leads, tree.nodes[top].children, edit pending)
  while total <= limit {
    decreases pending_sizes(tree, pending.items())
    invariant are_pending(tree, leads, top, pending.items())
    invariant every id in blamed { tree.is_under(Int(id), top) }
    invariant total == stated_lows(tree, blamed)
    invariant total + pending_lows(pending.items(), below) == lows(tree.nodes[top].children, below)
    invariant every id in blamed {
      total - stated_low(tree, id) <= limit
        and every lead in pending.items() { lead.value <= stated_low(tree, id) }
    }

    invariant every figures: List<i128> {
      if tree.adds_up(figures) {
        blamed_total(blamed, figures) + pending_total(pending.items(), figures) == figures[top]
      }
    }

    lead = pending.pop(is_blamed_before) else panic("the parts come to more than the limit")
    proof children_are_smaller(tree, Int(lead.branch))
    prove pending_sizes(tree, pending.items()) >= 0 and branch_size(tree, Int(lead.branch)) > 0
    if lead.node == lead.branch {
      blamed.push(lead.node)
      total += lead.value
    } else {
      follow(leads, tree.nodes[lead.branch].children, edit pending)
    }
  }

  lower_bounds_of(tree, blamed)
}

// Returns what the nodes' entries say they're at least, in the order that they were added.
fn lower_bounds_of(tree: Tree, take ids: List<Id>) -> List<Bound> {
  proved require every id in ids { Int(id) < tree.nodes.size }
  claim tree.states_all(result, :low) and is_in_node_order(result)
  claim every bound in result {
    (old ids).has(bound.node) and bound.value == stated_low(tree, bound.node)
  }

  claim value_of(result) == stated_lows(tree, old ids)
  claim every figures: List<i128> {
    cited_total(result, figures) == blamed_total(old ids, figures)
  }

  ids.sort()
  ids.map(id => {
    Bound { node: id, name: tree.nodes[id].name, side: :low, value: tree.nodes[id].stated.low }
  })
}

// Adds the parts' leads to those that are pending.
fn follow(leads: [Lead], parts: [Size], edit pending: Heap<Lead>) {
  proved require every part in parts { part < leads.size and Int(leads[part].branch) == part }
  claim if is_heap((old pending).items(), is_blamed_before) {
    is_heap(pending.items(), is_blamed_before)
  }

  claim is_extended(leads, (old pending).items(), parts, pending.items())

  for done, part in parts {
    invariant is_extended(leads, (old pending).items(), parts[..done], pending.items())

    pending.push(leads[part], is_blamed_before)
  }
}
