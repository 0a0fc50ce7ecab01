// Why no sum overflows. Each entry in a branch adds at most `entry_limit` to an end of its range.

part of totals

// No finite end of any range is larger than this, which is 2^96.
const total_limit: i128 = entry_limit * max_size

// The most items that a list has room for, and so the most parts that code can count or cite. A
// list in a proof has no limit, so a lemma has to ask for this one.
const list_limit = 1 << 48

// Whether the parts' ranges can be added up.
spec fn sum_fits(parts: [Size], ranges: [Range]) -> Bool {
  (every part in parts { part < ranges.size })
    and lows(parts, ranges) <= total_limit
    and highs(parts, ranges) <= total_limit
}

// Needs only the nodes after this one to have been passed up.
proof fn children_fit(tree: Tree, below: [Range], at: Size) {
  require at < tree.nodes.size, is_passed_up_from(tree.nodes, below, at + 1)
  decreases (tree.nodes.size - at, 0)
  claim lows(tree.nodes[at].children, below) <= entry_limit * (branch_size(tree, at) - 1)
  claim highs(tree.nodes[at].children, below) <= entry_limit * (branch_size(tree, at) - 1)
  claim sum_fits(tree.nodes[at].children, below)

  children = tree.nodes[at].children
  prove every child in children {
    below[child].ends_by(entry_limit * branch_size(tree, child))
  } by {
    below_fits(tree, below, child)
  }

  parts_fit(tree, below, children)
  children_are_smaller(tree, at)
}

proof fn below_fits(tree: Tree, below: [Range], at: Size) {
  require at < tree.nodes.size, is_passed_up_from(tree.nodes, below, at)
  decreases (tree.nodes.size - at, 1)
  claim below[at].ends_by(entry_limit * branch_size(tree, at)) and below[at].ends_by(total_limit)

  children_fit(tree, below, at)
}

proof fn parts_fit(tree: Tree, below: [Range], parts: [Size]) {
  require every part in parts {
    part < below.size and below[part].ends_by(entry_limit * branch_size(tree, part))
  }

  claim lows(parts, below) <= entry_limit * branch_sizes(tree, parts)
  claim highs(parts, below) <= entry_limit * branch_sizes(tree, parts)
}

proof fn range_fits(solution: Solution, at: Size) {
  require at < solution.tree.nodes.size
  decreases at
  claim solution.ranges[at].ends_by(total_limit)

  below_fits(solution.tree, solution.below, at)
  if solution.tree.nodes[at].parent is some(parent) { range_fits(solution, parent) }
}

proof fn first_parts_fit(parts: [Size], ranges: [Range], done: Size) {
  require sum_fits(parts, ranges), done < parts.size
  claim 0 <= lows(parts[..done], ranges) <= total_limit - low_at(ranges, parts[done])
  claim 0 <= highs(parts[..done], ranges) <= total_limit - high_at(ranges, parts[done])
  claim 0 <= unbounded(parts[..done], ranges) <= done
}
