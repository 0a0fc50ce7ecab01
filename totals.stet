// Fills in the blanks in a hierarchy where children add up to their parent.

pub module

import ./entry
import ./range

pub type Entry = entry.Entry
pub type InvalidEntry = entry.InvalidEntry
pub type Rounding = entry.Rounding
pub type Range = range.Range
pub type Side = range.Side
