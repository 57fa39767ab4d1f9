// All that follows from the lists on a given day. It's worked out once, and then only read.
import time { Date }
import ./bags { Bag, Item }
import ./growth { Forecast }
import ./lists { Lists }
import ./sheet { Mistake }
import ./supply { Month, Supply }

// `supplies` has an entry for each of the plan's kinds, in the same order.
pub data MonthPlan { month: Month, supplies: List<Supply> }

pub data Plan {
  today: Date,
  days: Forecast,
  items: List<Item>,
  bags: List<Bag>,
  kinds: List<Text>,
  months: List<MonthPlan>,
}

pub fn Plan.new(lists: Lists, today: Date) -> Plan {
  days = growth.forecast(lists.estimate, today)
    else fail Mistake { file: "growth.csv", message: "it ends before {today}, so add a later date" }
  items = lists.garments.map(garment => Item { garment, advice: garment.advice(days) })
  kinds = Set.of(lists.wants.map(want => want.kind) + lists.garments.map(one => one.kind)).keys()
  months = supply.months(days).map(month => MonthPlan {
    month,
    supplies: kinds.map(kind => month.supply(kind, lists.garments, lists.wants)),
  })

  Plan { today, days, items, bags: bags.pack(items), kinds, months }
}

pub fn Plan.last_date(self) -> Date { @days[@days.size - 1].date }
