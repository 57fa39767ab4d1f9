// All that follows from the lists on a given day. It's worked out once, and then only read.
part plan_rules

import time { Date, epoch_day }
import ./bags { Bag, Item, Opening }
import ./folder_files { File }
import ./growth { Day, Estimate, Forecast }
import ./lists { Lists }
import ./shopping { Line }
import ./supply { Month, Supply, Want }

// `supplies` has an entry for each of the plan's kinds, in the same order.
pub data MonthPlan { month: Month, supplies: List<Supply> }

// Only this module can make one, so these claims hold of any plan that's shown.
pub type Plan {
  pub readonly today: Date,
  pub readonly days: Forecast,
  pub readonly items: List<Item>,
  pub readonly bags: List<Bag>,
  pub readonly kinds: List<Text>,
  pub readonly wants: List<Want>,
  pub readonly months: List<MonthPlan>,
  pub readonly shopping: List<Line>,
}
  claim every item in @items { is_advised(item, @days) }
  claim bags.are_bags_of(@bags, @items)
  claim supply.are_months_of(@months.map(planned => planned.month), @days)

// An item is to be worn just if it suits some day, and then from the first of those.
spec fn is_advised(item: Item, days: [Day]) -> Bool {
  (every day in days {
    if item.garment.suits(day) {
      item.advice is :wear(first) and epoch_day(first) <= epoch_day(day.date)
    }
  })
    and if item.advice is :wear(first) {
      any day in days { day.date == first and item.garment.suits(day) }
    } else {
      true
    }
}

pub fn Plan.new(lists: Lists, today: Date) -> Plan {
  spec last = lists.estimate[lists.estimate.size - 1]
  claim fails == (epoch_day(last.date) < epoch_day(today))

  // Nothing is left out or made up.
  claim if succeeds {
    result.today == today and result.has_the_days_of(lists.estimate)
  }

  claim if succeeds { result.items.map(item => item.garment) == lists.garments }
  claim if succeeds { result.has_the_kinds_of(lists) }

  // "Passing along" and "Whole bags" in NOTES.md.
  claim if succeeds { result.passes_along_nothing_wearable(lists.estimate) }
  claim if succeeds { result.counts_on_nothing_passed_along() }
  claim if succeeds { result.keeps_nothing_useless(last) }
  claim if succeeds { result.has_nothing_wearable_in_whole_bags(lists) }

  // "Shortages" in NOTES.md.
  claim if succeeds { result.counts_every_kind(lists) }

  // "Shopping" in NOTES.md.
  claim if succeeds { result.buys_just_enough(lists) }

  days = growth.forecast(lists.estimate, today)
    else fail File.growth.mistake("it ends before {today}, so add a later date")
  items = lists.garments.map(garment => Item { garment, advice: garment.advice(days) })
  kinds = Set.of(lists.wants.map(want => want.kind) + lists.garments.map(one => one.kind)).keys()
  months = supply.months(days).map(month => MonthPlan {
    month,
    supplies: kinds.map(kind => month.supply(kind, lists.garments, lists.wants)),
  })

  prove months.map(planned => planned.month) == supply.months(days)
  prove every planned in months {
    every day in planned.month.days { days.has(day) }
  }

  // The first suitable day in the forecast is also the earliest.
  prove every item in items { is_advised(item, days) } by { growth.dates_count_up(days) }
  to_buy = shopping.list(days, lists.garments, lists.wants, lists.sizes)
  Plan {
    today,
    days,
    items,
    bags: bags.pack(items),
    kinds,
    wants: lists.wants,
    months,
    shopping: to_buy,
  }
}

pub fn Plan.last_date(self) -> Date { @days[@days.size - 1].date }

// "The next bag" in NOTES.md.
pub fn Plan.next_opening(self, opened: Set<Text>) -> Opening? {
  // The bag is unopened, and has something to wear on the day that's given.
  claim if result is some(next) {
    next.bag < @bags.size and not opened.has(@bags[next.bag].name) and any item in @items {
      item.garment.bag == @bags[next.bag].name
        and any day in @days { day.date == next.date and item.garment.suits(day) }
    }
  }

  // No garment misses a day on which it could be worn because its bag is still closed.
  claim every item in @items {
    every day in @days {
      if item.garment.suits(day) and not opened.has(item.garment.bag) {
        result is some(next) and epoch_day(next.date) <= epoch_day(day.date)
      }
    }
  }

  bags.next_opening(@bags, opened)
}
