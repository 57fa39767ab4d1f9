// The part of the year that a garment suits, or that a count is wanted for.
import time { Month }

pub data Season { months: List<Month> }

pub const all_year = Season { months: [1, 2, 3, 4, 5, 6, 7, 8, 9, 10, 11, 12] }

// Both ends are included, and a season may run past New Year.
pub fn between(first: Month, last: Month) -> Season {
  months = all_year.months.filter(month => {
    if first <= last { first <= month <= last } else { month >= first or month <= last }
  })

  Season { months }
}

pub fn Season.has(self, month: Month) -> Bool { @months.has(month) }

pub fn Season.union(self, other: Season) -> Season {
  Season { months: all_year.months.filter(month => @has(month) or other.has(month)) }
}

pub fn Season.overlaps(self, other: Season) -> Bool { @months.any(month => other.has(month)) }

test "a season includes both of its ends, even across New Year" {
  expect between(6, 8).months == [6, 7, 8]
  expect between(11, 2).months == [1, 2, 11, 12]
  expect between(4, 4).months == [4]
  expect between(5, 4) == all_year
}

test "seasons can be joined and compared" {
  expect between(9, 10).union(between(3, 4)).months == [3, 4, 9, 10]
  expect between(11, 3).overlaps(between(3, 5)) and not between(11, 2).overlaps(between(3, 5))
}
