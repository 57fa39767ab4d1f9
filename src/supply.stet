// How the garments that suit a month compare with what the parents want.
part proofs/supply

import time { Date, YearMonth }
import ./garment { Garment, total }
import ./growth { Day, Forecast }
import ./season { Season }

// The days of one calendar month that are in the forecast.
pub data Month { days: Forecast }

pub type WantedCount = Int where 0 <= it <= 9999

// How many of a kind the parents want in each month of a season.
pub data Want {
  kind: Text,
  season: Season,
  season_name: Text,  // as it's typed, such as "spring+autumn"
  count: WantedCount,
}

// A day on which only `count` garments suit.
pub data LeanDay { date: Date, count: Int }

// One kind of garment in one month.
pub data Supply {
  kind: Text,
  wanted: Int,
  suitable: Int,
  shortage: Int,
  lean_day: LeanDay?,  // the month's worst day, if that's worse than the shortage says
}

// No day is dropped, repeated or moved, and each month has all the days that bear its name.
pub spec fn are_months_of(months: [Month], days: [Day]) -> Bool {
  months.flat_map(month => month.days) == days and every month in months {
    every day: Day {
      month.days.has(day) == (days.has(day) and day.date.year_month() == month.name())
    }
  }
}

pub fn months(days: Forecast) -> List<Month> {
  claim are_months_of(result, days)

  split = days.chunks_by(day => day.date.year_month()).map(run => Month { days: run })
  proof runs_are_the_months(split, days)
  split
}

pub fn Month.name(self) -> YearMonth { @days[0].date.year_month() }

pub fn Month.is_suited_by(self, garment: Garment) -> Bool {
  claim result == any day in @days { garment.suits(day) }

  @days.any(day => garment.suits(day))
}

// How many garments of a kind suit this day.
pub spec fn wearable(kind: Str, garments: [Garment], day: Day) -> Int {
  garments.sum(one => if one.kind == kind and one.suits(day) { one.count } else { 0 })
}

// There's a warning just if some day is worse than the shortage says, and it gives the worst.
pub spec fn Month.warns_rightly(self, supply: Supply, garments: [Garment]) -> Bool {
  enough = min(supply.wanted, supply.suitable)
  fewest = supply.lean_day?.count else enough
  (every day in @days { wearable(supply.kind, garments, day) >= fewest })
    and if supply.lean_day is some(lean) {
      lean.count < enough and any day in @days {
        day.date == lean.date and wearable(supply.kind, garments, day) == lean.count
      }
    } else {
      true
    }
}

pub fn Month.supply(self, kind: Str, garments: [Garment], wants: [Want]) -> Supply {
  spec asked = wants.filter(want => want.kind == kind and want.season.months.has(@name().month))
  claim result.wanted == (asked.first()?.count else 0)
  claim result.suitable
    == garments.filter(one => one.kind == kind and @is_suited_by(one)).sum(one => one.count)
  claim result.shortage == max(result.wanted - result.suitable, 0)

  // The parents are never sent to buy more than they asked for.
  claim result.shortage == 0 or any want in wants {
    want.kind == kind and want.season.has(@name().month) and result.shortage <= want.count
  }

  claim result.kind == kind and @warns_rightly(result, garments)

  // With no shortage and no warning, there's no day on which they have too few.
  claim if result.shortage == 0 and result.lean_day is none {
    every day in @days { wearable(kind, garments, day) >= result.wanted }
  }

  wanted = wanted_in(@name().month, kind, wants)
  suiting = garments.filter(one => one.kind == kind and @is_suited_by(one))
  suitable = total(suiting)
  leanest = @leanest_day(suiting)
  prove every day in @days { count_on(day, suiting) == wearable(kind, garments, day) }
  Supply {
    kind,
    wanted,
    suitable,
    shortage: max(wanted - suitable, 0),
    lean_day: if leanest.count < min(wanted, suitable) { leanest } else { none },
  }
}

pub fn wanted_in(month: time.Month, kind: Str, wants: [Want]) -> WantedCount {
  wants.first_where(want => want.kind == kind and want.season.has(month))?.count else 0
}

// The earliest of the days on which the fewest garments suit.
fn Month.leanest_day(self, garments: [Garment]) -> LeanDay {
  claim every day in @days { result.count <= count_on(day, garments) }
  claim any day in @days {
    day.date == result.date and count_on(day, garments) == result.count
  }

  @days
      .map(day => LeanDay { date: day.date, count: count_on(day, garments) })
      .min_by(lean => lean.count)
    else panic("a month has days")
}

pub fn count_on(day: Day, garments: [Garment]) -> Int {
  garments.sum(one => if one.suits(day) { one.count } else { 0 })
}
