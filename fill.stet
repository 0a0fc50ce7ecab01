// Produces complete sets of figures that agree with every entry.

part of totals

// A figure for every node, read as `filling[id]`.
pub type Filling = SideTable<Id, i128>

// Returns one consistent filling. It isn't an estimate: the grand total is as small as it can be,
// and where there's a choice, earlier children get as much as they can.
pub fn Solution.filling(self) -> Filling { Filling { items: fill(@tree, @below) } }

// Returns a consistent filling in which a node is at one end of its range. Returns none for the
// high end of a range that has no upper limit.
pub fn Solution.filling_at(self, id: Id, side: Side) -> Filling? {
  Filling { items: fill(@tree, @pinned(Int(id), try @range(id).end(side))) }
}

// Narrows `below` to one value for the node, and to one that suits it for each node above it.
fn Solution.pinned(self, node: Size, value: i128) -> List<Range> {
  var plan = copy @below, at = node, figure = value
  plan[at] = Range { low: figure, high: figure }
  while @tree.nodes[at].parent is some(parent) {
    figure = max(@ranges[parent].low, figure + @siblings[at].low)
    plan[parent] = Range { low: figure, high: figure }
    at = parent
  }

  plan
}

// Picks a figure from each node's range in `plan`. Whatever is picked for a node, its children's
// ranges have to be able to add up to it.
fn fill(tree: Tree, plan: [Range]) -> List<i128> {
  var figures = plan.map(allowed => allowed.low)
  for at, node in tree.nodes {
    if not node.children.is_empty() { share_out(figures[at], node.children, plan, edit figures) }
  }

  figures
}

// Gives each part the least that it can have, and then as much of the rest as it can take.
fn share_out(total: i128, parts: [Size], plan: [Range], edit figures: List<i128>) {
  var spare = total - sum_of(parts, plan).low
  for part in parts {
    allowed = plan[part]
    extra = if allowed.high is some(high) { min(spare, high - allowed.low) } else { spare }
    figures[part] = allowed.low + extra
    spare -= extra
  }
}
