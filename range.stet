// Ranges of nonnegative whole numbers, which may have no upper end.

// One of a range's two ends.
pub type Side = low | high

// The numbers from `low` to `high`, including both. `high` is none if there's no upper limit.
//
// The ends are wider than the Int of an entry, so that any number of entries can be added up.
pub data Range { low: i128, high: i128? } where low >= 0 and (high else low) >= low

Range is Shown {
  fn text(self) -> Text {
    high = @high else return "at least {@low}"
    if high == @low { "{@low}" } else { "{@low} to {high}" }
  }
}

pub fn Range.has(self, value: i128) -> Bool { @low <= value <= (@high else value) }

// Returns none for the high end of a range that has no upper limit.
pub fn Range.end(self, side: Side) -> i128? {
  match side {
    :low => @low
    :high => @high
  }
}
