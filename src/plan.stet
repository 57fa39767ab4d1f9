// All that follows from the lists on a given day. It's worked out once, and then only read.
import time { Date, epoch_day }
import ./bags { Bag, Item, Opening }
import ./folder_files { File }
import ./growth { Day, Estimate, Forecast }
import ./lists { Lists }
import ./shopping { Line }
import ./supply { Month, Supply, Want }

// `supplies` has an entry for each of the plan's kinds, in the same order.
pub data MonthPlan { month: Month, supplies: List<Supply> }

// Only this module can make one, so these claims hold of any plan that's shown.
pub type Plan {
  pub readonly today: Date,
  pub readonly days: Forecast,
  pub readonly items: List<Item>,
  pub readonly bags: List<Bag>,
  pub readonly kinds: List<Text>,
  pub readonly wants: List<Want>,
  pub readonly months: List<MonthPlan>,
  pub readonly shopping: List<Line>,
}
  claim every item in @items { is_advised(item, @days) }
  claim bags.are_bags_of(@bags, @items)
  claim supply.are_months_of(@months.map(planned => planned.month), @days)

// An item is to be worn just if it suits some day, and then from the first of those.
spec fn is_advised(item: Item, days: [Day]) -> Bool {
  (every day in days {
    if item.garment.suits(day) {
      item.advice is :wear(first) and epoch_day(first) <= epoch_day(day.date)
    }
  })
    and if item.advice is :wear(first) {
      any day in days { day.date == first and item.garment.suits(day) }
    } else {
      true
    }
}

// Whether the baby could be this long on this date, which is today or later. Once the estimate has
// ended, all that's known is that the baby doesn't shrink.
spec fn could_come(day: Day, estimate: Estimate, today: Date) -> Bool {
  last = estimate[estimate.size - 1]
  epoch_day(day.date) >= epoch_day(today)
    and (growth.is_expected(day, estimate)
      or epoch_day(day.date) > epoch_day(last.date) and day.length >= last.length)
}

// One kind's counts for a month, as SPEC.md has them.
spec fn is_counted(counts: Supply, month: Month, lists: Lists) -> Bool {
  asked = lists.wants.filter(
    want => want.kind == counts.kind and want.season.months.has(month.name().month)
  )
  suiting = lists.garments.filter(one => one.kind == counts.kind and month.is_suited_by(one))
  counts.wanted == (asked.first()?.count else 0)
    and counts.suitable == suiting.sum(one => one.count)
    and counts.shortage == max(counts.wanted - counts.suitable, 0)
    and month.warns_rightly(counts, lists.garments)
}

pub fn Plan.new(lists: Lists, today: Date) -> Plan {
  spec last = lists.estimate[lists.estimate.size - 1]
  claim fails == (epoch_day(last.date) < epoch_day(today))

  // No day, garment or kind is left out or made up.
  claim if succeeds {
    result.today == today and every day: Day {
      result.days.has(day)
        == (epoch_day(day.date) >= epoch_day(today) and growth.is_expected(day, lists.estimate))
    }
  }

  claim if succeeds { result.items.map(item => item.garment) == lists.garments }
  claim if succeeds {
    result.kinds.all_distinct(kind => kind) and every kind: Text {
      result.kinds.has(kind)
        == (lists.wants.any(want => want.kind == kind)
          or lists.garments.any(one => one.kind == kind))
    }
  }

  // What's passed along could never be worn again, and no month counts on it.
  claim if succeeds {
    every item in result.items {
      if item.advice.is_pass_along() {
        (every day: Day {
          if could_come(day, lists.estimate, today) { not item.garment.suits(day) }
        }) and every planned in result.months { not planned.month.is_suited_by(item.garment) }
      }
    }
  }

  // Nothing that could ever be worn again leaves in a bag that goes whole.
  claim if succeeds {
    every bag in result.bags {
      every opened: Set<Text>, day: Day {
        if bag.goes_whole(opened) and could_come(day, lists.estimate, today) {
          every one in lists.garments { one.bag != bag.name or not one.suits(day) }
        }
      }
    }
  }

  // What's outgrown by the end, with no day to be worn before that, is always passed along.
  claim if succeeds {
    every item in result.items {
      item.advice is :wear(_)
        or item.advice.is_pass_along()
        or last.length <= item.garment.range.longest
    }
  }

  claim if succeeds {
    every planned in result.months {
      planned.supplies.map(counts => counts.kind) == result.kinds
        and every counts in planned.supplies { is_counted(counts, planned.month, lists) }
    }
  }

  // The shopping list leaves no day short that a listed size fits, and no fewer garments would do.
  claim if succeeds {
    every kind: Text {
      shopping.is_least_enough(
        shopping.of_kind(result.shopping, kind),
        kind,
        result.days,
        lists.garments,
        lists.wants,
        lists.sizes,
      )
    }
  }

  days = growth.forecast(lists.estimate, today)
    else fail File.growth.mistake("it ends before {today}, so add a later date")
  items = lists.garments.map(garment => Item { garment, advice: garment.advice(days) })
  kinds = Set.of(lists.wants.map(want => want.kind) + lists.garments.map(one => one.kind)).keys()
  months = supply.months(days).map(month => MonthPlan {
    month,
    supplies: kinds.map(kind => month.supply(kind, lists.garments, lists.wants)),
  })

  prove months.map(planned => planned.month) == supply.months(days)
  prove every planned in months {
    every day in planned.month.days { days.has(day) }
  }

  // The first suitable day in the forecast is also the earliest.
  prove every item in items { is_advised(item, days) } by { growth.dates_count_up(days) }
  to_buy = shopping.list(days, lists.garments, lists.wants, lists.sizes)
  Plan {
    today,
    days,
    items,
    bags: bags.pack(items),
    kinds,
    wants: lists.wants,
    months,
    shopping: to_buy,
  }
}

pub fn Plan.last_date(self) -> Date { @days[@days.size - 1].date }

pub fn Plan.next_opening(self, opened: Set<Text>) -> Opening? {
  // The bag is unopened, and has something to wear on the day that's given.
  claim if result is some(next) {
    next.bag < @bags.size and not opened.has(@bags[next.bag].name) and any item in @items {
      item.garment.bag == @bags[next.bag].name
        and any day in @days { day.date == next.date and item.garment.suits(day) }
    }
  }

  // No garment misses a day on which it could be worn because its bag is still closed.
  claim every item in @items {
    every day in @days {
      if item.garment.suits(day) and not opened.has(item.garment.bag) {
        result is some(next) and epoch_day(next.date) <= epoch_day(day.date)
      }
    }
  }

  bags.next_opening(@bags, opened)
}
