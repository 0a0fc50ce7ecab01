// Adds up ranges. One can then be taken out of the sum, or put in, without going through the rest.

part of totals

// It counts the ranges that have no upper end, so that one can be taken out again.
type Sum { low: i128 = 0, finite_high: i128 = 0, unbounded: Size = 0 }

spec fn Sum.is_of(self, parts: [Size], ranges: [Range]) -> Bool {
  @low == lows(parts, ranges)
    and @finite_high == highs(parts, ranges)
    and @unbounded == unbounded(parts, ranges)
}

fn sum_of(parts: [Size], ranges: [Range]) -> Sum {
  proved require sum_fits(parts, ranges)
  claim result.is_of(parts, ranges)

  var sum = Sum {}
  for done, part in parts {
    // Without these two steps, a caller's release may not find why the sums fit.
    invariant sum.is_of(parts[..done], ranges)

    proof first_parts_fit(parts, ranges, done)  // No sum so far is more than the whole.
    sum.low += ranges[part].low
    if ranges[part].high is some(high) { sum.finite_high += high } else { sum.unbounded += 1 }
  }

  sum
}

fn Sum.without(self, part: Range) -> Sum {
  proved require @low >= 0, @finite_high >= 0, part.high is not none or @unbounded > 0

  Sum {
    low: @low - part.low,
    finite_high: @finite_high - (part.high else 0),
    unbounded: if part.high is none { @unbounded - 1 } else { @unbounded },
  }
}

fn Sum.plus(self, part: Range) -> Sum {
  proved require @low <= total_limit, @finite_high <= total_limit, part.ends_by(total_limit)
  proved require @unbounded <= list_limit

  Sum {
    low: @low + part.low,
    finite_high: @finite_high + (part.high else 0),
    unbounded: if part.high is none { @unbounded + 1 } else { @unbounded },
  }
}

fn Sum.range(self) -> Range {
  proved require @low >= 0, @unbounded > 0 or @low <= @finite_high

  Range { low: @low, high: if @unbounded == 0 { @finite_high } else { none } }
}
