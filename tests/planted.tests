// Makes trees that are too large for the model to search, by describing figures that are known to
// add up.
import random
import totals { Entry, Id, Tree }

pub data Planted { tree: Tree, truth: List<i128> }

pub fn plant(seed: u64) -> Planted {
  var rng = random.new(seed)
  size = 1 + rng.below(40)

  // A short reach makes a deep tree, and a long one a wide tree.
  reach = 1 + rng.below(size)
  parents = List.filled_by(size, at => max(at - 1 - rng.below(reach), 0))
  scale = [2, 30, 1_000_000_000_000_000][rng.below(3)]
  var truth = List.filled(size, 0)
  for at in reverse 0..size {
    if not parents[1..].has(at) { truth[at] = rng.below(scale) }
    if at > 0 { truth[parents[at]] += truth[at] }
  }

  var tree = Tree.new("n0", describe(truth[0], scale, edit rng))
  for at in 1..size {
    _ = tree.add(Id(parents[at]), "n{at}", describe(truth[at], scale, edit rng))
  }

  Planted { tree, truth: truth.map(value => i128(value)) }
}

// Returns a planted tree in which anything from one entry to most of them describes a wrong figure.
pub fn misprinted(seed: u64) -> Tree {
  var rng = random.new(seed +% 1)
  Planted { tree: original, truth } = plant(seed)
  var tree = copy original
  for _ in 0..=rng.below(tree.size()) {
    at = rng.below(tree.size())
    wrong = rng.below(Int(truth[at]) * [1, 2, 10][rng.below(3)] + 3)
    tree.set_entry(
      Id(at),
      if rng.below(2) == 0 { :exact(wrong) } else { describe(wrong, 3, edit rng) },
    )
  }

  tree
}

// Returns an entry that's true of `value`.
fn describe(value: Int, scale: Int, edit rng: random.Rng) -> Entry {
  low = max(value - rng.below(scale), 0)
  high = value + rng.below(scale)
  unit = 1 + rng.below(scale)
  match rng.below(8) {
    0 => :exact(value)
    1 => :at_least(low)
    2 => :at_most(high)
    3 => :between(low, high)
    4 => :rounded((value + unit / 2) / unit * unit, unit, :half_up)
    5 => :rounded(value / unit * unit, unit, :down)
    else => :unknown
  }
}
