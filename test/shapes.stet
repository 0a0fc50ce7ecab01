// Builds trees that are deep, balanced or wide.
import totals { Entry, Id, Tree }

// A tree of `size` nodes, which are added a level at a time, with up to `fan_out` children each.
pub data Shape { size: Int, fan_out: Int } where size > 1 and fan_out > 0

pub fn Shape.parent(self, at: Int) -> Int { (at - 1) / @fan_out }

pub fn Shape.is_leaf(self, at: Int) -> Bool { at * @fan_out + 1 >= @size }

// The leaves are the nodes after the last one's parent.
pub fn Shape.leaves(self) -> Int { @size - 1 - @parent(@size - 1) }

pub fn Shape.build(self, entry_at: fn(Int) -> Entry) -> Tree {
  var tree = Tree.new("Total", entry_at(0))
  for at in 1..@size { _ = tree.add(Id(@parent(at)), "Part", entry_at(at)) }
  tree
}

// Gives each leaf this entry, and leaves the totals unknown.
pub fn Shape.with_leaves(self, entry: Entry) -> Tree {
  @build(at => if @is_leaf(at) { entry } else { :unknown })
}
