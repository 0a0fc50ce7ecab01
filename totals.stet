// Fills in the blanks in a hierarchy where children add up to their parent.

pub module

// A program that has one of these lines proves our code again, without proofs/found/. It can't rely
// on a `proved require` that calls an ordinary function, even through a spec function. The proofs
// here pass either way, so run slow/strict_callers.sh after changing one.
must terminate
must not panic

import ./entry { entry_limit }
import ./range

part sum, solve, fill, printed, walk, explain, contradiction, blame, paths, audit, suspects
part proofs/sums, proofs/branches, proofs/passes, proofs/limits, proofs/plans, proofs/bounds
part proofs/witnesses
part proofs/needed, proofs/leads
part proofs/audits
part proofs/trials
part proofs/corrections
part proofs/mending, proofs/misprints
part proofs/walks, proofs/pins

pub type Entry = entry.Entry
pub type InvalidEntry = entry.InvalidEntry
pub type Rounding = entry.Rounding
pub type Range = range.Range
pub type Side = range.Side

// Refers to a node. `Int(id)` counts from 0 in the order that the nodes were added. Nothing ties an
// Id to one tree, so use it only with the tree that it came from, or a copy of that.
pub type Id = index of Tree.nodes

// The most nodes that a tree can have, since an Id is 32 bits.
pub const max_size = 1 << 32

// `stated` is what the node's own entry allows.
type Node { name: Text, entry: Entry, stated: Range, parent: Size?, children: List<Size> = [] }
  claim every value: i128 { @stated.has(value) == @entry.allows(value) }
  claim @stated.ends_by(entry_limit)

// A hierarchy of quantities. A node that has children is exactly their sum.
//
// Every node is stored after its parent, so a plain loop can go up or down a tree of any depth.
pub type Tree { nodes: List<Node> }
  claim is_linked(@nodes) and @nodes.size <= max_size

// Starts a tree with its grand total.
pub fn Tree.new(name: Str, entry: Entry) -> Tree fails InvalidEntry {
  claim succeeds == entry.is_valid()
  claim if fails InvalidEntry(reason) { entry.has_fault(reason) }
  claim if succeeds {
    result.size() == 1
      and result.name(result.root()) == name
      and result.entry(result.root()) == entry
  }

  Tree { nodes: [Node { name, entry, stated: entry.range(), parent: none }] }
}

// Adds one of the parts that make up `parent`. A name is only a label, and needn't be unique.
pub fn Tree.add(edit self, parent: Id, name: Str, entry: Entry) -> Id fails InvalidEntry {
  require Int(parent) < @size(), @size() < max_size
  claim succeeds == entry.is_valid()
  claim if fails InvalidEntry(reason) { entry.has_fault(reason) and identical(self, old self) }
  claim if succeeds {
    Int(result) == (old self).size()
      and @size() == Int(result) + 1
      and @name(result) == name
      and @entry(result) == entry
      and @parent(result) == parent
  }

  claim every other: Id {
    if Int(other) < (old self).size() {
      @name(other) == (old self).name(other)
        and @entry(other) == (old self).entry(other)
        and @parent(other) == (old self).parent(other)
    }
  }

  stated = entry.range()
  id = Id(@nodes.size)
  @nodes[parent].children.push(Int(id))
  @nodes.push(Node { name, entry, stated, parent: Int(parent) })
  id
}

// Replaces a node's entry. To withdraw one, make it `:unknown`.
pub fn Tree.set_entry(edit self, id: Id, entry: Entry) fails InvalidEntry {
  require Int(id) < @size()
  claim succeeds == entry.is_valid()
  claim if fails InvalidEntry(reason) { entry.has_fault(reason) and identical(self, old self) }
  claim @size() == (old self).size()
  claim every other: Id {
    if Int(other) < @size() {
      @entry(other) == (if succeeds and other == id { entry } else { (old self).entry(other) })
        and @name(other) == (old self).name(other)
        and @parent(other) == (old self).parent(other)
    }
  }

  @nodes[id].stated = entry.range()
  @nodes[id].entry = entry
}

pub fn Tree.root(self) -> Id {
  claim Int(result) < @size() and @parent(result) is none

  Id(0)
}

pub fn Tree.size(self) -> Size { @nodes.size }

// Returns every node, in the order that they were added.
pub fn Tree.ids(self) -> List<Id> {
  claim result.size == @size() and every at, id in result { Int(id) == at }

  List.filled_by(@nodes.size, at => Id(at))
}

pub fn Tree.name(self, id: Id) -> Str {
  require Int(id) < @size()

  @nodes[id].name
}

pub fn Tree.entry(self, id: Id) -> Entry {
  require Int(id) < @size()

  @nodes[id].entry
}

pub fn Tree.parent(self, id: Id) -> Id? {
  require Int(id) < @size()

  Id(try @nodes[id].parent)
}

// Returns the parts that were added to a node, in the order that they were added.
pub fn Tree.children(self, id: Id) -> List<Id> {
  require Int(id) < @size()
  claim every other: Id {
    result.has(other) == (Int(other) < @size() and @parent(other) == id)
  }

  claim every at in 1..result.size { result[at - 1] < result[at] }

  @nodes[id].children.map(child => Id(child))
}

// Whether there's a figure for each node, none is negative, and each parent's is the sum of its
// children's.
pub spec fn Tree.adds_up(self, figures: [i128]) -> Bool {
  figures.size == @nodes.size and every at, node in @nodes {
    figures[at] >= 0
      and (node.children.is_empty() or figures[at] == total_of(node.children, figures))
  }
}

// Whether the figures are a consistent filling: they add up, and agree with every entry.
pub spec fn Tree.agrees(self, figures: [i128]) -> Bool {
  @adds_up(figures) and every at, node in @nodes { node.entry.allows(figures[at]) }
}

// Whether `top` is the node's parent, or its parent's parent, and so on.
pub spec fn Tree.is_under(self, node: Int, top: Int) -> Bool {
  decreases node

  if not 0 <= node < @nodes.size { return false }
  parent = @nodes[node].parent else return false
  parent == top or @is_under(parent, top)
}

spec fn figure_at(figures: [i128], at: Int) -> Int { figures.get(at) else 0 }

spec fn total_of(parts: [Size], figures: [i128]) -> Int {
  parts.sum(part => figure_at(figures, part))
}

// Whether the nodes form one tree, in which each is listed once as a child of its parent.
spec fn is_linked(nodes: [Node]) -> Bool {
  nodes.size > 0 and every at, node in nodes {
    (if node.parent is some(parent) {
      parent < at and nodes[parent].children.has(at)
    } else {
      at == 0
    })
      and (every child in node.children { at < child < nodes.size and nodes[child].parent == at })
      and is_increasing(node.children)
  }
}

spec fn is_increasing(parts: [Size]) -> Bool {
  every j in 0..parts.size {
    every i in 0..j { parts[i] < parts[j] }
  }
}
