// Sums over some of a tree's nodes, and how the figures in them relate to their ranges.

part of totals

spec fn low_at(ranges: [Range], at: Int) -> Int { ranges.get(at)?.low else 0 }

spec fn high_at(ranges: [Range], at: Int) -> Int { ranges.get(at)?.high else 0 }

spec fn unbounded_at(ranges: [Range], at: Int) -> Int {
  if ranges.get(at)?.high is none { 1 } else { 0 }
}

spec fn lows(parts: [Size], ranges: [Range]) -> Int { parts.sum(part => low_at(ranges, part)) }

spec fn highs(parts: [Size], ranges: [Range]) -> Int { parts.sum(part => high_at(ranges, part)) }

spec fn unbounded(parts: [Size], ranges: [Range]) -> Int {
  parts.sum(part => unbounded_at(ranges, part))
}

// Whether `sum` is the sum of the parts' ranges.
spec fn is_sum(sum: Range, parts: [Size], ranges: [Range]) -> Bool {
  sum.low == lows(parts, ranges)
    and (sum.high is none) == (unbounded(parts, ranges) > 0)
    and if sum.high is some(high) { high == highs(parts, ranges) }
}

// Whether `value` is in the sum of the parts' ranges.
spec fn can_add_up_to(parts: [Size], ranges: [Range], value: Int) -> Bool {
  lows(parts, ranges) <= value and (unbounded(parts, ranges) > 0 or value <= highs(parts, ranges))
}

spec fn all_but(parts: [Size], one: Int) -> [Size] { parts.filter(part => part != one) }

proof fn split_off(parts: [Size], one: Size, term: fn(Size) -> Int) {
  require is_increasing(parts), parts.has(one)
  claim parts.sum(term) == term(one) + all_but(parts, one).sum(term)
}

proof fn split_ranges(parts: [Size], one: Size, ranges: [Range]) {
  require is_increasing(parts), parts.has(one)
  claim lows(parts, ranges) == low_at(ranges, one) + lows(all_but(parts, one), ranges)
  claim highs(parts, ranges) == high_at(ranges, one) + highs(all_but(parts, one), ranges)
  claim unbounded(parts, ranges)
    == unbounded_at(ranges, one) + unbounded(all_but(parts, one), ranges)
  claim unbounded(all_but(parts, one), ranges) >= 0

  split_off(parts, one, part => low_at(ranges, part))  // The other sums split in the same way.
}

proof fn split_figures(parts: [Size], one: Size, figures: [i128]) {
  require is_increasing(parts), parts.has(one)
  claim total_of(parts, figures) == figure_at(figures, one) + total_of(all_but(parts, one), figures)
}

// A sum only depends on its own parts' ranges.
proof fn same_ranges(parts: [Size], a: [Range], b: [Range]) {
  require every part in parts { a.get(part) == b.get(part) }
  claim lows(parts, a) == lows(parts, b)
  claim highs(parts, a) == highs(parts, b)
  claim unbounded(parts, a) == unbounded(parts, b)
}

proof fn total_is_in_sum(parts: [Size], ranges: [Range], figures: [i128]) {
  require ranges.size == figures.size
  require every part in parts { part < ranges.size and ranges[part].has(figures[part]) }
  claim can_add_up_to(parts, ranges, total_of(parts, figures))
}

proof fn sum_is_a_range(parts: [Size], ranges: [Range]) {
  claim lows(parts, ranges) >= 0 and highs(parts, ranges) >= 0 and unbounded(parts, ranges) >= 0
  claim if unbounded(parts, ranges) == 0 { lows(parts, ranges) <= highs(parts, ranges) }
}
