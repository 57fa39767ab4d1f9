// Compares whole plans, read from CSV, with the model.
import ./fixtures { plan_on, three_bags }
import ./model { Family, Verdict }
import ./sheet { Mistake }

test "what's worn, kept and passed along matches the model" (family: Family) {
  verdicts: List<(Verdict, Date?)> = family.plan().items.map(item => match item.advice {
    :wear(first) => (Verdict.wear, some(first))
    :too_early => (Verdict.keep, none)
    :outgrown => (Verdict.outgrown, none)
    :out_of_season => (Verdict.wrong_season, none)
  })

  expect verdicts == family.model().rows.map(row => (row.verdict, row.worn.keys().min_by(on => on)))
}

test "each month's shortages and warnings match the model" (family: Family) {
  (plan, model) = (family.plan(), family.model())
  expect plan.months.map(one => one.month.days.map(day => day.date)) == model.months()
  for position, month in model.months() {
    expected = model.kinds().map(kind => model.counts(kind, month)).map(counts => Supply {
      kind: counts.kind.name,
      wanted: counts.wanted,
      suitable: counts.suitable,
      shortage: counts.short,
      lean_day: counts.warning.map(((date, count)) => supply.LeanDay { date, count }),
    })

    expect plan.months[position].supplies == expected
  }
}

test "the next bag matches the model" (family: Family) {
  plan = family.plan()
  chosen =
    plan.next_opening(family.opened_bags()).map(next => (copy plan.bags[next.bag].name, next.date))
  expect chosen == family.model().next_bag().map(((bag, on)) => ("{bag.typed}", on))
}

test "an estimate that has run out is refused" {
  expect plan_on("2030-01-01", three_bags()) fails Mistake {
    file: "growth.csv",
    message: "it ends before 2030-01-01, so add a later date",
    ..,
  }
}

test "a very long estimate is accepted" {
  sources = lists.Sources { ..three_bags(), growth: "date,length\n2027-01-01,50\n2126-12-31,180" }
  expect plan_on("2027-01-07", sources).months.size == 1200
}
