// Turns the parents' few estimated lengths into a length for every day that's still to come.
import time { Date }
import ./length { Length }

// A date, and how long the baby should be on it.
pub data Day { date: Date, length: Length }

// The parents' own figures, starting at the birth or the due date.
pub type Estimate = List<Day>
  where it.size >= 2 and every i in 1..it.size { can_follow(it[i - 1], it[i]) }

// Each day that's left of an estimate, in order.
pub type Forecast = List<Day> where it.size >= 1

fn can_follow(earlier: Day, later: Day) -> Bool {
  earlier.date.day_number() < later.date.day_number() and earlier.length <= later.length
}

// The length after `elapsed` of the `span` days that it takes to grow from `start` to `end`.
fn interpolate(start: Length, end: Length, elapsed: Int, span: Int) -> Length {
  require start <= end, 0 <= elapsed <= span, span > 0
  claim start <= result <= end
  claim if elapsed == 0 { result == start }
  claim if elapsed == span { result == end }

  start + (end - start) * elapsed / span
}

// Joins the estimate's figures with straight lines. Returns none if it ended before today.
pub fn forecast(estimate: Estimate, today: Date) -> Forecast? {
  var days: List<Day> = [estimate[0]]
  for i in 1..estimate.size {
    (earlier, later) = (estimate[i - 1], estimate[i])
    dates = earlier.date.through(later.date)
    for elapsed in 1..dates.size {
      length = interpolate(earlier.length, later.length, elapsed, dates.size - 1)
      days.push(Day { date: dates[elapsed], length })
    }
  }

  days.retain(day => day.date >= today)
  Forecast.of(days)
}
