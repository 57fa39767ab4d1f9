// What to buy, so that no day is short.
part proofs/shopping

import time { Date }
import ./garment { Count, Garment, ListedSize }
import ./growth { Day, Forecast }
import ./length { Length, max_length }
import ./supply { Want, WantedCount }

// All that's bought of one kind in one size. `date` is when the first of them is needed.
pub data Purchase { date: Date, size: ListedSize, count: Count }

// With no purchase, a line stands for a run of short days that no listed size fits.
pub data Line { kind: Text, date: Date, purchase: Purchase?, days: Int }

// A day that's short of a kind, and by how many.
data Need { day: Day, count: WantedCount }

// How many of these garments fit a baby of this length.
pub spec fn count_at(bought: [Purchase], length: Int) -> Int {
  bought.sum(one => if one.size.range.shortest <= length <= one.size.range.longest {
    one.count
  } else {
    0
  })
}

pub spec fn count_of(bought: [Purchase]) -> Int { bought.sum(one => one.count) }

// All that the lines say to buy of one kind.
pub spec fn of_kind(lines: [Line], kind: Str) -> [Purchase] {
  lines.filter_map(line => if line.kind == kind { line.purchase } else { none })
}

// How many more of a kind are wanted on this day than suit it.
pub spec fn shortfall(kind: Str, day: Day, garments: [Garment], wants: [Want]) -> Int {
  asked = wants.filter(want => want.kind == kind and want.season.months.has(day.date.month))
  (asked.first()?.count else 0) - supply.wearable(kind, garments, day)
}

pub spec fn has_size_for(sizes: [ListedSize], length: Int) -> Bool {
  any size in sizes { size.range.shortest <= length <= size.range.longest }
}

// These are in listed sizes, and with them no day is short of the kind, unless no size fits it.
pub spec fn are_enough(
  bought: [Purchase],
  kind: Str,
  days: [Day],
  garments: [Garment],
  wants: [Want],
  sizes: [ListedSize],
) -> Bool {
  (every one in bought { sizes.has(one.size) }) and every day in days {
    if has_size_for(sizes, day.length) {
      count_at(bought, day.length) >= shortfall(kind, day, garments, wants)
    }
  }
}

// They're enough, and no fewer garments would be.
pub spec fn is_least_enough(
  bought: [Purchase],
  kind: Str,
  days: [Day],
  garments: [Garment],
  wants: [Want],
  sizes: [ListedSize],
) -> Bool {
  are_enough(bought, kind, days, garments, wants, sizes) and every other: List<Purchase> {
    if are_enough(other, kind, days, garments, wants, sizes) { count_of(bought) <= count_of(other) }
  }
}

// The lines go by date, and then in the order of each kind's first row in `wants`.
pub fn list(days: Forecast, garments: [Garment], wants: [Want], sizes: [ListedSize]) -> List<Line> {
  claim every kind: Text {
    is_least_enough(of_kind(result, kind), kind, days, garments, wants, sizes)
  }

  kinds = Set.of(wants.map(want => want.kind)).keys()
  var lines = List<Line>()
  for done, kind in kinds {
    invariant every line in lines { kinds[..done].has(line.kind) }
    invariant every earlier in kinds[..done] {
      is_least_enough(of_kind(lines, earlier), earlier, days, garments, wants, sizes)
    }

    more = lines_for(kind, days, garments, wants, sizes)
    prove every any_kind: Text {
      of_kind(lines + more, any_kind)
        == if any_kind == kind { of_kind(more, kind) } else { of_kind(lines, any_kind) }
    } by {
      kinds_stay_apart(lines, more, kind, any_kind)
    }

    lines.append(more)
  }

  spec unsorted = lines
  sorted = lines.sorted_by(line => line.date)
  prove every kind: Text {
    is_least_enough(of_kind(sorted, kind), kind, days, garments, wants, sizes)
  } by {
    if not kinds.has(kind) {
      unwanted_needs_nothing(unsorted, kind, days, garments, wants, sizes)
    }

    order_is_ignored(unsorted, sorted, kind, days, garments, wants, sizes)
  }

  sorted
}

// The season in which a purchase of this kind counts, as a list would give it.
pub fn season_name(kind: Str, wants: [Want]) -> Text {
  wants.filter(want => want.kind == kind and want.count > 0).map(want => want.season_name).join("+")
}

fn needs_of(kind: Str, days: Forecast, garments: [Garment], wants: [Want]) -> List<Need> {
  claim are_in_order(result)
  claim every need in result {
    days.has(need.day) and need.count == shortfall(kind, need.day, garments, wants)
  }

  claim every day in days {
    if shortfall(kind, day, garments, wants) > 0 {
      any need in result { need.day == day }
    }
  }

  owned = garments.filter(one => one.kind == kind)
  asked = wants.filter(want => want.kind == kind)
  wanted = List.filled_by(12, position => supply.wanted_in(position + 1, kind, asked))
  proof never_shrinks(days)

  var needs = List<Need>()
  for done, day in days {
    invariant are_in_order(needs)
    invariant every need in needs {
      days[..done].has(need.day) and need.count == shortfall(kind, need.day, garments, wants)
    }

    count = wanted[day.date.month - 1] - supply.count_on(day, owned)
    prove supply.count_on(day, owned) == supply.wearable(kind, garments, day)
    prove count == shortfall(kind, day, garments, wants)
    if count > 0 { needs.push(Need { day, count }) }
  }

  needs
}

fn lines_for(
  kind: Str,
  days: Forecast,
  garments: [Garment],
  wants: [Want],
  sizes: [ListedSize],
) -> List<Line> {
  claim every line in result { line.kind == kind }
  claim is_least_enough(of_kind(result, kind), kind, days, garments, wants, sizes)

  needs = needs_of(kind, days, garments, wants)
  bought = purchases(needs, sizes)
  lines = List.filled_by(bought.size, position => Line {
    kind,
    date: bought[position].date,
    purchase: bought[position],
    days: days_helped(bought[position], bought[..position], needs),
  })

  unsized = gaps(kind, needs, sizes)
  proof only_purchases_count(lines, unsized, bought, kind)

  lines + unsized
}

// Buys what's missing on each day in turn.
fn purchases(needs: [Need], sizes: [ListedSize]) -> List<Purchase> {
  proved require are_in_order(needs)
  claim are_met(needs, result, sizes)
  claim every other: List<Purchase> {
    if are_met(needs, other, sizes) { count_of(result) <= count_of(other) }
  }

  var bought = List<Purchase>()
  for done, need in needs {
    invariant every one in bought {
      every later in needs[done..] { one.size.range.shortest <= later.day.length }
    }

    invariant every other: List<Purchase> {
      if are_met(needs, other, sizes) { is_ahead(bought, other) }
    }

    missing = need.count - fitting(bought, need.day.length)
    if missing <= 0 { continue }
    size = longest_lasting(sizes, need.day.length) else continue
    spec before = bought
    spec end = size.range.longest
    buy(edit bought, Purchase { date: need.day.date, size, count: missing })
    prove every other: List<Purchase> {
      if are_met(needs, other, sizes) { is_ahead(bought, other) }
    } by {
      stays_ahead(before, bought, other, need.day.length, end, missing)
    }
  }

  prove every other: List<Purchase> {
    if are_met(needs, other, sizes) { count_of(bought) <= count_of(other) }
  } by {
    ahead_is_fewer(bought, other)
  }

  bought
}

// The baby never shrinks, so only the last size that was bought can be chosen again.
fn buy(edit bought: List<Purchase>, more: Purchase) {
  claim every one in bought { one.size == more.size or (old bought).has(one) }
  claim every length: Int {
    count_at(bought, length)
      == count_at(old bought, length)
        + if more.size.range.shortest <= length <= more.size.range.longest { more.count } else { 0 }
  }

  claim every length: Int {
    outgrown_at(bought, length)
      == outgrown_at(old bought, length)
        + if more.size.range.longest < length { more.count } else { 0 }
  }

  if edit bought.last() is some(last) and last.size == more.size {
    last.count += more.count
  } else {
    bought.push(more)
  }
}

// Of equals, this is the one that's listed first.
fn longest_lasting(sizes: [ListedSize], length: Length) -> ListedSize? {
  claim (result is not none) == has_size_for(sizes, length)
  claim if result is some(best) {
    sizes.has(best) and best.range.has(length) and every size in sizes {
      if size.range.has(length) { size.range.longest <= best.range.longest }
    }
  }

  sizes.filter(size => size.range.has(length)).min_by(size => -size.range.longest)
}

// How many of these garments fit at this length.
fn fitting(bought: [Purchase], length: Length) -> Int {
  claim result == count_at(bought, length)

  bought.sum(one => if one.size.range.has(length) { one.count } else { 0 })
}

// The days on which a purchase fits, and the earlier ones aren't enough.
fn days_helped(purchase: Purchase, earlier: [Purchase], needs: [Need]) -> Int {
  needs.count(need => {
    purchase.size.range.has(need.day.length) and fitting(earlier, need.day.length) < need.count
  })
}

// A line for each unbroken run of the days that no size fits.
fn gaps(kind: Str, needs: [Need], sizes: [ListedSize]) -> List<Line> {
  claim every line in result { line.kind == kind and line.purchase is none }

  var lines = List<Line>()
  for need in needs {
    if sizes.any(size => size.range.has(need.day.length)) { continue }
    date = need.day.date
    if edit lines.last() is some(last) and last.date.day_number() + last.days == date.day_number() {
      last.days += 1
    } else {
      lines.push(Line { kind, date, purchase: none, days: 1 })
    }
  }

  lines
}
