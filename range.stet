// Ranges of nonnegative whole numbers, which may have no upper end.

// One of a range's two ends.
pub type Side = low | high

pub fn Side.opposite(self) -> Side {
  claim result != self

  if self == :low { :high } else { :low }
}

// The numbers from `low` to `high`, including both. `high` is none if there's no upper limit.
//
// The ends are wider than the Int of an entry, so that any number of entries can be added up.
pub data Range { low: i128, high: i128? } where low >= 0 and (high else low) >= low

Range is Shown {
  fn text(self) -> Text {
    high = @high else return "at least {@low}"
    if high == @low { "{@low}" } else { "{@low} to {high}" }
  }
}

pub fn Range.has(self, value: i128) -> Bool { @low <= value <= (@high else value) }

// Returns none for the high end of a range that has no upper limit.
pub fn Range.end(self, side: Side) -> i128? {
  claim (result is none) == (side == :high and @high is none)
  claim if result is some(end) {
    @has(end) and every value: i128 {
      if @has(value) { side.admits(end, value) }
    }
  }

  match side {
    :low => @low
    :high => @high
  }
}

internal fn Range.nearest_to(self, value: i128) -> i128 { max(@low, min(value, @high else value)) }

// Returns the values that are in both ranges, or none if there aren't any.
internal fn Range.intersection(self, other: Range) -> Range? {
  low = max(@low, other.low)
  high = if @high is some(a) and other.high is some(b) {
    some(min(a, b))
  } else {
    @high else other.high
  }

  if high is some(top) and top < low { none } else { Range { low, high } }
}

// Returns what a total in this range can leave once a part in `taken` is removed from it, or none
// if that part is always too large.
internal fn Range.minus(self, taken: Range) -> Range? {
  low = if taken.high is some(most) { max(@low - most, 0) } else { 0 }
  high = @high else return Range { low, high: none }
  if high < taken.low { none } else { Range { low, high: high - taken.low } }
}

// Whether `value` is on the right side of `limit`, which is a range's end on this side.
pub spec fn Side.admits(self, limit: Int, value: Int) -> Bool {
  if self == :low { value >= limit } else { value <= limit }
}

// Whether neither of the range's finite ends is over `limit`.
pub spec fn Range.ends_by(self, limit: Int) -> Bool { (@high else @low) <= limit }
