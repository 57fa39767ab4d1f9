// What each of the claims on Plan.new says, in their order.
part of plan

spec fn Plan.has_the_days_of(self, estimate: Estimate) -> Bool {
  every day: Day {
    @days.has(day)
      == (epoch_day(day.date) >= epoch_day(@today) and growth.is_expected(day, estimate))
  }
}

spec fn Plan.has_the_kinds_of(self, lists: Lists) -> Bool {
  @kinds.all_distinct(kind => kind) and every kind: Text {
    @kinds.has(kind)
      == (lists.wants.any(want => want.kind == kind) or lists.garments.any(one => one.kind == kind))
  }
}

// What's passed along could never be worn again.
spec fn Plan.passes_along_nothing_wearable(self, estimate: Estimate) -> Bool {
  every item in @items {
    if item.advice.is_pass_along() {
      every day: Day {
        if could_come(day, estimate, @today) { not item.garment.suits(day) }
      }
    }
  }
}

// Whether the baby could be this long on this date, which is today or later. Once the estimate has
// ended, all that's known is that the baby doesn't shrink.
spec fn could_come(day: Day, estimate: Estimate, today: Date) -> Bool {
  last = estimate[estimate.size - 1]
  epoch_day(day.date) >= epoch_day(today)
    and (growth.is_expected(day, estimate)
      or epoch_day(day.date) > epoch_day(last.date) and day.length >= last.length)
}

spec fn Plan.counts_on_nothing_passed_along(self) -> Bool {
  every item in @items {
    if item.advice.is_pass_along() {
      every planned in @months { not planned.month.is_suited_by(item.garment) }
    }
  }
}

// What's outgrown by the last day, with no day to be worn before that, is always passed along.
spec fn Plan.keeps_nothing_useless(self, last: Day) -> Bool {
  every item in @items {
    item.advice is :wear(_)
      or item.advice.is_pass_along()
      or last.length <= item.garment.range.longest
  }
}

// Nothing that could ever be worn again leaves in a bag that goes whole.
spec fn Plan.has_nothing_wearable_in_whole_bags(self, lists: Lists) -> Bool {
  every bag in @bags {
    every opened: Set<Text>, day: Day {
      if bag.goes_whole(opened) and could_come(day, lists.estimate, @today) {
        every one in lists.garments { one.bag != bag.name or not one.suits(day) }
      }
    }
  }
}

spec fn Plan.counts_every_kind(self, lists: Lists) -> Bool {
  every planned in @months {
    planned.supplies.map(counts => counts.kind) == @kinds
      and every counts in planned.supplies { is_counted(counts, planned.month, lists) }
  }
}

// One kind's counts for a month, as SPEC.md has them.
spec fn is_counted(counts: Supply, month: Month, lists: Lists) -> Bool {
  asked = lists.wants.filter(
    want => want.kind == counts.kind and want.season.months.has(month.name().month)
  )
  suiting = lists.garments.filter(one => one.kind == counts.kind and month.is_suited_by(one))
  counts.wanted == (asked.first()?.count else 0)
    and counts.suitable == suiting.sum(one => one.count)
    and counts.shortage == max(counts.wanted - counts.suitable, 0)
    and month.warns_rightly(counts, lists.garments)
}

// The shopping list leaves no day short that a listed size fits, and no fewer garments would do.
spec fn Plan.buys_just_enough(self, lists: Lists) -> Bool {
  every kind: Text {
    shopping.is_least_enough(
      shopping.of_kind(@shopping, kind),
      kind,
      @days,
      lists.garments,
      lists.wants,
      lists.sizes,
    )
  }
}
