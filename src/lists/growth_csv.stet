// growth.csv has the parents' estimate of the baby's length.
import ../folder_files { File }
import ../growth { Day, Estimate }
import ../sheet { Row }
import ./cells { date_in, have_clear_units, length_in }

pub fn rows_of(text: Str) -> List<Row> { File.growth.rows(text, ["date", "length"]) }

pub fn parse(rows: [Row]) -> Estimate {
  claim if succeeds { have_clear_units(rows, "length") }

  figures = rows
    .map(row => (Day { date: date_in(row), length: length_in(row, "length") }, row))
    .sorted_by(((day, _)) => day.date)
  for i in 1..figures.size {
    (earlier, _) = figures[i - 1]
    (later, row) = figures[i]
    if earlier.date == later.date { fail row.mistake("{later.date} is listed twice") }
    if earlier.length > later.length {
      fail row.mistake("the baby is shorter than on {earlier.date}")
    }
  }

  if figures.size < 2 { fail File.growth.mistake("it needs at least two dates") }

  figures.map(((day, _)) => day)
}
