// Makes trees whose totals are stacked one above another, for the scripts that measure an audit.
import totals { Tree }

// The total to day d has two parts, day d and the total to day d - 1. The total to day 1 has none.
pub fn running_totals(days: Int, total_to: fn(Int) -> Int, figure_on: fn(Int) -> Int) -> Tree {
  var tree = Tree.new("Total", :exact(total_to(days))), total = tree.root()
  for day in reverse 2..=days {
    _ = tree.add(total, "Day", :exact(figure_on(day)))
    total = tree.add(total, "Total", :exact(total_to(day - 1)))
  }

  tree
}
