// Turns the parents' few estimated lengths into a length for every day that's still to come.
must only panic explicitly

import time { Date, epoch_day }
import ./length { Length }

// A date, and how long the baby should be on it.
pub data Day { date: Date, length: Length }

// The parents' own figures, starting at the birth or the due date.
pub type Estimate = List<Day>
  where it.size >= 2 and every i in 1..it.size { can_follow(it[i - 1], it[i]) }

// A run of days with none left out, in which the baby never shrinks.
pub type Forecast = List<Day>
  where it.size >= 1 and every i in 1..it.size { is_next_day(it[i - 1], it[i]) }

fn can_follow(earlier: Day, later: Day) -> Bool {
  earlier.date.day_number() < later.date.day_number() and earlier.length <= later.length
}

fn is_next_day(earlier: Day, later: Day) -> Bool {
  later.date.day_number() == earlier.date.day_number() + 1 and earlier.length <= later.length
}

// Whether the day lies on the straight line between two figures, to the micrometer below.
pub spec fn is_between(day: Day, earlier: Day, later: Day) -> Bool {
  span = epoch_day(later.date) - epoch_day(earlier.date)
  elapsed = epoch_day(day.date) - epoch_day(earlier.date)
  grown = day.length - earlier.length
  0 <= elapsed <= span
    and grown * span <= (later.length - earlier.length) * elapsed < (grown + 1) * span
}

// Whether the estimate gives the baby this length on this date.
pub spec fn is_expected(day: Day, estimate: [Day]) -> Bool {
  any i in 1..estimate.size { is_between(day, estimate[i - 1], estimate[i]) }
}

// The length after `elapsed` of the `span` days that it takes to grow from `start` to `end`.
fn interpolate(start: Length, end: Length, elapsed: u32, span: u32) -> Length {
  require start <= end, elapsed <= span, span > 0
  claim start <= result <= end
  claim if elapsed == 0 { result == start }
  claim if elapsed == span { result == end }

  start + (end - start) * elapsed / span
}

// Joins the estimate's figures with straight lines. Returns none if it ended before today.
pub fn forecast(estimate: Estimate, today: Date) -> Forecast? {
  spec last = estimate[estimate.size - 1]
  claim never panics
  claim (result is none) == (epoch_day(last.date) < epoch_day(today))
  claim if result is some(days) {
    epoch_day(days[0].date) == max(epoch_day(today), epoch_day(estimate[0].date))
      and days[days.size - 1] == last
  }

  // It has just the days that the estimate gives, from today on.
  claim if result is some(days) {
    every day: Day {
      days.has(day) == (epoch_day(day.date) >= epoch_day(today) and is_expected(day, estimate))
    }
  }

  days = every_day(estimate)
  past = max(today.day_number() - days[0].date.day_number(), 0)
  if past >= days.size { return none }
  proof dates_count_up(days)

  copy days[past..]
}

// Each day from the first figure to the last.
fn every_day(estimate: Estimate) -> Forecast {
  claim result[0] == estimate[0] and result[result.size - 1] == estimate[estimate.size - 1]
  claim every day: Day { result.has(day) == is_expected(day, estimate) }

  var days: List<Day> = [estimate[0]]
  for i in 1..estimate.size {
    invariant days.size >= 1 and days[0] == estimate[0] and days[days.size - 1] == estimate[i - 1]
    invariant every k in 1..days.size { is_next_day(days[k - 1], days[k]) }
    invariant every day: Day {
      days.has(day)
        == (day == estimate[0] or any j in 1..i { is_between(day, estimate[j - 1], estimate[j]) })
    }

    days.extend(line_between(estimate[i - 1], estimate[i])[1..])
  }

  days
}

// Each day from one figure to the next, both included.
fn line_between(earlier: Day, later: Day) -> Forecast {
  require can_follow(earlier, later)
  claim result[0] == earlier and result[result.size - 1] == later
  claim every day: Day { result.has(day) == is_between(day, earlier, later) }

  dates = earlier.date.through(later.date)
  days = List.filled_by(dates.size, elapsed => Day {
    date: dates[elapsed],
    length: interpolate(earlier.length, later.length, u32(elapsed), u32(dates.size - 1)),
  })

  prove every day in days { is_between(day, earlier, later) }
  prove every day: Day {
    if is_between(day, earlier, later) { days.has(day) }
  } by {
    spec at = epoch_day(day.date) - epoch_day(earlier.date)
    prove is_between(days[at], earlier, later)
  }

  days
}

pub proof fn dates_count_up(days: Forecast) {
  claim every i, day in days { epoch_day(day.date) == epoch_day(days[0].date) + i }
}
