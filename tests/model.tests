// A slow model that's written from the spec's words. It tries every filling of a small tree, and
// calls none of the package's arithmetic.
import totals { Bound, Entry, Id, Rounding, Tree }

pub fn allows(entry: Entry, value: i128) -> Bool {
  value >= 0 and match entry {
    :unknown => true
    :exact(figure) => value == figure
    :at_least(low) => value >= low
    :at_most(high) => value <= high
    :between(low, high) => low <= value <= high
    :rounded(shown, unit, rule) => rounds_to(value, unit, rule).has(shown)
  }
}

fn rounds_to(value: i128, unit: Int, rule: Rounding) -> List<i128> {
  down = value - value % unit
  up = down + unit
  if value == down or rule == :down { return [down] }
  if rule == :up or up - value < value - down { return [up] }
  if value - down < up - value { return [down] }
  match rule {
    :half_up => [up]
    :half_down => [down]
    :half_even => if down / unit % 2 == 0 { [down] } else { [up] }
    else => [down, up]
  }
}

// Whether the figures add up and agree with every entry.
pub fn agrees(tree: Tree, figures: [i128]) -> Bool {
  figures.size == tree.size() and tree.ids().all(id => {
    children = tree.children(id)
    figure = figures[Int(id)]
    allows(tree.entry(id), figure)
      and (children.is_empty() or figure == children.sum(child => figures[Int(child)]))
  })
}

// No small entry mentions a value this large, so a leaf that can reach it has no upper limit.
const beyond: i128 = 9

// Returns every consistent filling in which no leaf is over `beyond`.
pub fn all_fillings(tree: Tree) -> List<List<i128>> {
  var fillings: List<List<i128>> = [List.filled(tree.size(), i128(0))]
  for id in tree.ids().reversed() {
    children = tree.children(id)
    var longer = List<List<i128>>()
    for figures in fillings {
      total = children.sum(child => figures[Int(child)])
      for value in total..=if children.is_empty() { beyond } else { total } {
        if not allows(tree.entry(id), value) { continue }
        var next = copy figures
        next[Int(id)] = value
        longer.push(next)
      }
    }

    fillings = longer
  }

  fillings
}

pub fn is_unbounded(tree: Tree, fillings: [List<i128>], id: Id) -> Bool {
  children = tree.children(id)
  if children.is_empty() { return fillings.any(figures => figures[Int(id)] == beyond) }
  children.any(child => is_unbounded(tree, fillings, child))
}

fn in_table_order(tree: Tree) -> List<Id> {
  var found = List<Id>(), waiting: List<Id> = [tree.root()]
  while waiting.pop() is some(id) {
    found.push(id)
    waiting.append(tree.children(id).reversed())
  }

  found
}

// Returns the exact and rounded entries among `ids` with their figures, in the order of an indented
// table.
pub fn printed_figures(tree: Tree, ids: [Id]) -> List<(Id, Int)> {
  in_table_order(tree).filter(id => ids.has(id)).filter_map(id => match tree.entry(id) {
    :exact(shown) | :rounded(shown, _, _) => (id, shown)
    else => none
  })
}

pub fn rounded_figures(tree: Tree) -> List<(Id, Int)> {
  printed_figures(tree, tree.ids().filter(id => tree.entry(id) is :rounded(..)))
}

// Keeps the fillings that have each figure in turn, if any do, and then those that are nearest.
pub fn best_for(printed: [(Id, Int)], candidates: [List<i128>]) -> List<List<i128>> {
  var fillings = copy candidates
  for (id, shown) in printed {
    keeping = fillings.filter(figures => figures[Int(id)] == shown)
    if not keeping.is_empty() { fillings = keeping }
  }

  for (id, shown) in printed {
    nearest = fillings.min_by(figures => (figures[Int(id)] - shown).abs())?.get(Int(id))
    fillings = fillings.filter(figures => figures[Int(id)] == nearest)
  }

  fillings
}

// Of the fillings with the least total, returns the one that favors earlier children.
pub fn first_of(fillings: [List<i128>]) -> List<i128>? {
  least = try fillings.map(figures => figures[0]).min()
  fillings.filter(figures => figures[0] == least).max()
}

pub type Small = Int where 0 <= it <= 4

pub type SmallEntry =
  | unknown
  | exact(Small)
  | at_least(Small)
  | at_most(Small)
  | between(low: Small, width: Small)
  | rounded(steps: Small, rule: Rounding)

fn SmallEntry.entry(self) -> Entry {
  match self {
    :unknown => :unknown
    :exact(value) => :exact(value)
    :at_least(low) => :at_least(low)
    :at_most(high) => :at_most(high * 2)
    :between(low, width) => :between(low, low + width)
    :rounded(steps, rule) => :rounded(steps % 4 * 2, 2, rule)
  }
}

// `parent` picks one of the nodes that came before.
pub data SmallRow { parent: Small, entry: SmallEntry }
pub data SmallTree { top: SmallEntry, rows: List<SmallRow> } where rows.size <= 5

pub fn SmallTree.build(self) -> Tree {
  var tree = Tree.new("n0", @top.entry())
  for row in @rows {
    _ = tree.add(Id(row.parent % tree.size()), "n{tree.size()}", row.entry.entry())
  }

  tree
}

// Whether a bound is one end of what its node's entry allows.
pub fn is_stated(tree: Tree, bound: Bound) -> Bool {
  entry = tree.entry(bound.node)
  just_past = if bound.side == :low { bound.value - 1 } else { bound.value + 1 }
  bound.name == tree.name(bound.node)
    and allows(entry, bound.value)
    and not allows(entry, just_past)
}

// Returns the tree with every entry withdrawn, apart from those that the bounds cite.
pub fn keeping_only(tree: Tree, bounds: [Bound]) -> Tree {
  var blanked = copy tree
  for id in tree.ids() {
    if not bounds.any(bound => bound.node == id) { blanked.set_entry(id, :unknown) }
  }

  blanked
}

// Returns a node and all that's under it, as a tree of its own.
pub fn branch(tree: Tree, top: Id) -> Tree {
  var kept = Tree.new(tree.name(top), tree.entry(top)), originals: List<Id> = [top]
  for id in tree.ids() {
    if tree.parent(id) is some(parent) and originals.find(parent) is some(at) {
      _ = kept.add(Id(at), tree.name(id), tree.entry(id))
      originals.push(id)
    }
  }

  kept
}
