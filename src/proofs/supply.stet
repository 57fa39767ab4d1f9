part of supply

// Counts months from the year 0, so that they can be compared as numbers.
spec fn month_number(day: Day) -> Int { day.date.year * 12 + day.date.month }

spec fn is_in_month_order(days: [Day]) -> Bool {
  every i in 0..days.size {
    every j in i..days.size { month_number(days[i]) <= month_number(days[j]) }
  }
}

// Once a month has ended it never comes back, so its run has all of its days.
proof fn runs_are_whole_months(days: [Day]) {
  require is_in_month_order(days)
  decreases days.size
  claim every run in days.chunks_by(day => day.date.year_month()) {
    every day in days {
      if day.date.year_month() == run[0].date.year_month() { run.has(day) }
    }
  }

  if days.size == 0 { return }
  runs = days.chunks_by(day => day.date.year_month())
  end = runs[0].size
  rest = days[end..].chunks_by(day => day.date.year_month())
  prove runs == [days[..end]] + rest
  prove every i in 0..end { month_number(days[i]) == month_number(days[0]) }
  prove if end < days.size { month_number(days[end]) != month_number(days[0]) }
  prove every day in days[end..] { month_number(day) > month_number(days[0]) }
  prove every run in rest { days[end..].has(run[0]) }
  runs_are_whole_months(days[end..])
}

proof fn months_join_as_their_runs(months: [Month], runs: [List<Day>]) {
  require months.size == runs.size, every i, month in months { month.days == runs[i] }
  claim months.flat_map(month => month.days) == runs.flat_map(run => run)

  if months.size > 0 {
    months_join_as_their_runs(months[..months.size - 1], runs[..runs.size - 1])
  }
}

proof fn runs_are_the_months(months: [Month], days: Forecast) {
  spec runs = days.chunks_by(day => day.date.year_month())

  require months.size == runs.size, every i, month in months { month.days == runs[i] }

  require every run in runs {
    every day in run { day.date.year_month() == run[0].date.year_month() }
  }

  claim are_months_of(months, days)

  prove is_in_month_order(days)  // since a forecast's dates count up
  runs_are_whole_months(days)
  months_join_as_their_runs(months, runs)
  prove every run in runs {
    every day in run {
      days.has(day) and day.date.year_month() == run[0].date.year_month()
    }
  }
}
