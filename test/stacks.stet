// What the scripts that measure an audit share: trees whose totals are stacked one above another.
import random
import totals { Entry, Id, Tree }

// The total to day d has two parts, day d and the total to day d - 1. The total to day 1 has none.
pub fn running_totals(
  days: Int,
  total_to: fn(Int) -> Int,
  figure_on: fn(Int) -> Int,
  is_day_first: Bool = true,
) -> Tree {
  var tree = Tree.new("Total", :exact(total_to(days))), total = tree.root()
  for day in reverse 2..=days {
    if is_day_first { _ = tree.add(total, "Day", :exact(figure_on(day))) }
    earlier = tree.add(total, "Total", :exact(total_to(day - 1)))
    if not is_day_first { _ = tree.add(total, "Day", :exact(figure_on(day))) }
    total = earlier
  }

  tree
}

type Kind = exact | at_least | at_most | blank
type Trend = level | rising | falling | scattered | changing_unit

// One column of a table, which has an entry for each of its rows.
type Column { kind: Kind, trend: Trend, scale: Int }

fn Column.draw(edit rng: random.Rng) -> Column {
  Column {
    kind: if rng.below(2) == 0 { :exact } else { Kind.all[rng.below(Kind.all.size)] },
    trend: Trend.all[rng.below(Trend.all.size)],
    scale: [1, 2, 10, 1_000_000][rng.below(4)],
  }
}

fn Column.entry(self, row: Int, rows: Int, edit rng: random.Rng) -> Entry {
  figure = @scale * match @trend {
    :level => 1
    :rising => row + 1
    :falling => rows - row
    :scattered => rng.below(rows)
    :changing_unit => (rows - row) * if row < rows / 2 { 1 } else { 1000 }
  }

  match @kind {
    :exact => :exact(figure)
    :at_least => :at_least(figure)
    :at_most => :at_most(figure)
    :blank => :unknown
  }
}

// Adds `rows` nodes under `top`, with up to `fan_out` children each. Only the leaves have entries.
fn add_branch(
  edit tree: Tree,
  top: Id,
  rows: Int,
  fan_out: Int,
  leaves: Column,
  edit rng: random.Rng,
) {
  first = tree.size()
  for row in 0..rows {
    is_leaf = (row + 1) * fan_out >= rows
    _ = tree.add(
      if row < fan_out { top } else { Id(first + row / fan_out - 1) },
      "Part",
      if is_leaf { leaves.entry(row, rows, edit rng) } else { :unknown },
    )
  }
}

// Returns a tree of `size` nodes. It's a chain of totals, which may have other parts on either
// side, and may end in a deep, balanced or wide branch. Its columns take no notice of each other,
// so it usually has many contradictions. A seed gives the same kind of tree at every size.
pub fn draw(seed: u64, size: Int) -> Tree {
  var rng = random.new(seed)
  totals = Column.draw(edit rng)
  before = List.filled_by(rng.below(2), _ => Column.draw(edit rng))
  after = List.filled_by(rng.below(2), _ => Column.draw(edit rng))
  leaves = Column.draw(edit rng)
  fan_out = [1, 2, size][rng.below(3)]
  rows = size / (1 + rng.below(2)) / (1 + before.size + after.size)

  var tree = Tree.new("Total", totals.entry(0, rows, edit rng)), total = tree.root()
  for row in 1..rows {
    for column in before {
      _ = tree.add(total, "Part", column.entry(row, rows, edit rng))
    }

    next = tree.add(total, "Total", totals.entry(row, rows, edit rng))
    for column in after {
      _ = tree.add(total, "Part", column.entry(row, rows, edit rng))
    }

    total = next
  }

  add_branch(edit tree, total, size - tree.size(), fan_out, leaves, edit rng)
  tree
}
