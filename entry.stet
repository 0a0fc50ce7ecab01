// What a table says about one quantity, and which values that leaves possible.
import ./range { Range }

// How a figure was rounded. `nearest` is for a table that doesn't say what it does with ties, and
// lets one go either way.
pub type Rounding = nearest | half_up | half_down | half_even | down | up

// Bounds are inclusive. 1,200 to the nearest hundred is `:rounded(1200, 100, :nearest)`.
pub type Entry =
  | unknown
  | exact(Int)
  | at_least(Int)
  | at_most(Int)
  | between(low: Int, high: Int)
  | rounded(shown: Int, unit: Int, rule: Rounding)

// No end of an entry's range is larger than this. A rounded figure can stand for twice an Int.
internal const entry_limit: i128 = 1 << 64

// An entry that makes no sense by itself, whatever the rest of the tree says.
pub type InvalidEntry = negative | low_above_high | unit_not_positive | not_a_multiple_of_unit

InvalidEntry is Shown {
  fn text(self) -> Text {
    match self {
      :negative => "a figure can't be negative"
      :low_above_high => "the lower bound is above the upper bound"
      :unit_not_positive => "a rounding unit has to be at least 1"
      :not_a_multiple_of_unit => "a rounded figure has to be a multiple of its unit"
    }
  }
}

pub proof fn each_reason_has_its_own_message(a: InvalidEntry, b: InvalidEntry) {
  claim (a.text() == b.text()) == (a == b)
}

// Returns the values that this entry allows.
pub fn Entry.range(self) -> Range fails InvalidEntry {
  claim succeeds == @is_valid()
  claim if fails InvalidEntry(reason) { @has_fault(reason) }
  claim if succeeds {
    every value: i128 { result.has(value) == @allows(value) }
  }

  claim if succeeds { result.ends_by(entry_limit) }

  match self {
    :unknown => Range { low: 0, high: none }
    :exact(value) => bounded(value, value)
    :at_least(low) => if low < 0 { fail :negative } else { Range { low, high: none } }
    :at_most(high) => bounded(0, high)
    :between(low, high) => bounded(low, high)
    :rounded(shown, unit, rule) => unrounded(shown, unit, rule)
  }
}

// Returns the figure that a table shows for this entry. A bounded or unknown one has none.
internal fn Entry.printed(self) -> Int? {
  match self {
    :exact(shown) | :rounded(shown, _, _) => shown
    else => none
  }
}

fn bounded(low: Int, high: Int) -> Range fails InvalidEntry {
  if low < 0 or high < 0 { fail :negative }
  if low > high { fail :low_above_high }
  Range { low, high }
}

// Returns the values that round to `shown`.
fn unrounded(shown: Int, unit: Int, rule: Rounding) -> Range fails InvalidEntry {
  if shown < 0 { fail :negative }
  if unit < 1 { fail :unit_not_positive }
  if shown % unit != 0 { fail :not_a_multiple_of_unit }

  // These are the same for an odd unit, which has no ties.
  with_tie = unit / 2
  without_tie = (unit - 1) / 2
  (below, above) = match rule {
    :nearest => (with_tie, with_tie)
    :half_up => (with_tie, without_tie)
    :half_down => (without_tie, with_tie)
    :half_even if shown / unit % 2 == 0 => (with_tie, with_tie)
    :half_even => (without_tie, without_tie)
    :down => (0, unit - 1)
    :up => (unit - 1, 0)
  }

  Range { low: max(shown - below, 0), high: i128(shown) + above }
}

// What an entry means. The package's claims rest on these definitions, which are never compiled.

pub spec fn Entry.is_valid(self) -> Bool {
  match self {
    :unknown => true
    :exact(figure) | :at_least(figure) | :at_most(figure) => figure >= 0
    :between(low, high) => 0 <= low <= high
    :rounded(shown, unit, _) => shown >= 0 and unit >= 1 and shown % unit == 0
  }
}

pub spec fn Entry.has_fault(self, reason: InvalidEntry) -> Bool {
  match self {
    :unknown => false
    :exact(figure) | :at_least(figure) | :at_most(figure) => reason == :negative and figure < 0
    :between(low, high) =>
      (reason == :negative and min(low, high) < 0) or (reason == :low_above_high and low > high)
    :rounded(shown, unit, _) => (reason == :negative and shown < 0)
      or (reason == :unit_not_positive and unit < 1)
      or (reason == :not_a_multiple_of_unit and unit >= 1 and shown % unit != 0)
  }
}

pub spec fn Entry.allows(self, value: Int) -> Bool {
  value >= 0 and match self {
    :unknown => true
    :exact(figure) => value == figure
    :at_least(low) => value >= low
    :at_most(high) => value <= high
    :between(low, high) => low <= value <= high
    :rounded(shown, unit, rule) => unit >= 1 and rounds_to(value, shown, unit, rule)
  }
}

spec fn rounds_to(value: Int, shown: Int, unit: Int, rule: Rounding) -> Bool {
  require unit >= 1

  distance = max(value - shown, shown - value)
  is_nearest = 2 * distance < unit
  is_tie = 2 * distance == unit
  match rule {
    :nearest => is_nearest or is_tie
    :half_up => is_nearest or (is_tie and shown > value)
    :half_down => is_nearest or (is_tie and shown < value)
    :half_even => is_nearest or (is_tie and shown / unit % 2 == 0)
    :down => shown <= value and distance < unit
    :up => shown >= value and distance < unit
  }
}
