// Reads each type of cell, and blames its row if it can't.
import time { Date }
import ../length { Length }
import ../names
import ../sheet { Row }

pub fn number_in(row: Row, column: Str) -> Int {
  cell = row.required(column)
  cell.to_int() else fail row.mistake("\"{cell}\" isn't a whole number")
}

// No row's length in this column leaves its unit to be guessed.
pub spec fn have_clear_units(rows: [Row], column: Str) -> Bool {
  every row in rows {
    not (row.optional(column) is some(cell) and length.is_ambiguous(cell))
  }
}

pub fn length_in(row: Row, column: Str) -> Length {
  claim if succeeds {
    row.optional(column) is some(typed) and not length.is_ambiguous(typed)
  }

  cell = row.required(column)
  length.parse(cell) catch problem { fail row.mistake("\"{cell}\" {problem.complaint}") }
}

pub fn date_in(row: Row) -> Date {
  cell = row.required("date")
  Date.parse(cell) else fail row.mistake("\"{cell}\" isn't a date such as 2027-03-25")
}

pub fn month_in(row: Row, column: Str) -> time.Month {
  cell = row.required(column)
  typed = names.key(cell)
  for month in 1..=12 {
    name = time.month_names[month - 1].lower_ascii()
    if cell.to_int() == month or (typed.size >= 3 and name.starts_with(typed)) { return month }
  }

  fail row.mistake("\"{cell}\" isn't a month such as Mar or 3")
}
