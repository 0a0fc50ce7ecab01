expect "{Entry.unknown.range()}" == "at least 0"
expect "{Entry.exact(7).range()}" == "7"
expect "{Entry.at_least(7).range()}" == "at least 7"
expect "{Entry.at_most(7).range()}" == "0 to 7"
expect "{Entry.between(3, 7).range()}" == "3 to 7"
expect "{Entry.rounded(1200, 100, :nearest).range()}" == "1150 to 1250"
expect "{Entry.rounded(1200, 100, :half_up).range()}" == "1150 to 1249"
expect "{Entry.rounded(0, 100, :half_up).range()}" == "0 to 49"

test "an entry that makes no sense is refused" {
  negative: Entry =
    each(:exact(-1), :at_least(-1), :at_most(-1), :between(-1, 5), :rounded(-5, 5, :up))
  expect negative.range() fails :negative
  expect Entry.between(5, 4).range() fails :low_above_high
  expect Entry.rounded(10, each(0, -5), :up).range() fails :unit_not_positive
  expect Entry.rounded(1234, 100, :nearest).range() fails :not_a_multiple_of_unit
}

test "an entry with two faults is refused for just one" {
  expect Entry.between(5, -1).range() fails :negative
  expect Entry.rounded(-5, 0, :up).range() fails :negative
  expect Entry.rounded(-7, 5, :up).range() fails :negative
  expect Entry.rounded(7, -2, :up).range() fails :unit_not_positive
}

test "each message says what's wrong" {
  expect "{InvalidEntry.negative}" == "a figure can't be negative"
  expect "{InvalidEntry.low_above_high}" == "the lower bound is above the upper bound"
  expect "{InvalidEntry.unit_not_positive}" == "a rounding unit has to be at least 1"
  expect "{InvalidEntry.not_a_multiple_of_unit}"
    == "a rounded figure has to be a multiple of its unit"
}

test "a rounded figure can stand for more than the largest Int" {
  top = Int.max_value()
  expect Entry.rounded(top, top, :down).range() == Range { low: top, high: i128(top) * 2 - 1 }
}

table std_modes(rule: Rounding) -> List<Round> {
  :nearest   => [:half_up, :half_down]
  :half_up   => [:half_up]
  :half_down => [:half_down]
  :half_even => [:half_even]
  :down      => [:down]
  :up        => [:up]
}

test "a rounded entry allows just the values that std rounds to it" {
  rule = each(Rounding.all)
  for unit in 1..=10 {
    for steps in 0..4 {
      range = Entry.rounded(steps * unit, unit, rule).range()
      for value in 0..50 {
        expect range.has(value)
          == std_modes(rule).any(mode => value.mul_div(1, unit, mode) == steps)
      }
    }
  }
}
