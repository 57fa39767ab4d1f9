import ./fixtures { date, day, steady_growth }

test "the forecast runs from today to the end of the estimate" {
  days = steady_growth("2027-01-11")
  expect days.size == 291
  expect days[0] == day("2027-01-11", 51) and days.last() == day("2027-10-28", 80)
}

test "before the birth, it starts at the due date" {
  expect steady_growth("2026-11-05")[0] == day("2027-01-01", 50)
}

test "nothing is guessed past the end of the estimate" {
  estimate: Estimate = [day("2027-01-01", 50), day("2027-02-01", 54)]
  expect forecast(estimate, date("2027-02-01"))?.size == 1
  expect forecast(estimate, date("2027-02-02")) is none
}

type Gap = Int where 1 <= it <= 90
type Gain = Int where 0 <= it <= 50_000
type Spurts = List<(Gap, Gain)> where 1 <= it.size <= 8

test "each day lies on the line between the figures around it" (spurts: Spurts) {
  var figures: List<Day> = [day("2027-12-20", 50)]
  for i, (gap, gain) in spurts {
    next = figures[i].date.plus_days(gap) else panic("it's only years away")
    figures.push(Day { date: next, length: figures[i].length + gain })
  }

  days = forecast(figures, figures[0].date) else panic("the estimate starts today")
  expect days.map(one => one.date) == figures[0].date.through(figures[spurts.size].date)
  var start = 0
  for i, (gap, gain) in spurts {
    for elapsed in 0..=gap {
      exact = F64(figures[i].length) + F64(gain * elapsed) / F64(gap)
      expect (F64(days[start + elapsed].length) - exact).abs() < 1.0
    }

    start += gap
  }
}

test "a run of days that skips, repeats or shrinks isn't a forecast" {
  first = day("2028-02-28", 60)
  expect Forecast.of([first, day("2028-02-29", each(60, 61))]) is not none
  next = each(day("2028-03-01", 61), first, day("2028-02-27", 60), day("2028-02-29", 59))
  expect Forecast.of([first, next]) is none
}

test "an estimate may run to the end of the calendar" {
  days = forecast([day("9990-01-01", 0), day("9999-12-31", 250)], date("9999-12-30"))
  expect days?.size == 2 and days?.last() == day("9999-12-31", 250)
}
