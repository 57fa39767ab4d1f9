// What to buy, so that no day is short.
import time { Date }
import ./garment { Count, Garment, ListedSize }
import ./growth { Day, Forecast }
import ./length { Length }
import ./supply { Want, WantedCount }

// All that's bought of one kind in one size. `date` is when the first of them is needed.
pub data Purchase { date: Date, size: ListedSize, count: Count }

// With no purchase, a line stands for a run of short days that no listed size fits.
pub data Line { kind: Text, date: Date, purchase: Purchase?, days: Int }

// A day that's short of a kind, and by how many.
data Need { day: Day, count: WantedCount }

// The lines go by date, and then in the order of each kind's first row in `wants`.
pub fn list(days: Forecast, garments: [Garment], wants: [Want], sizes: [ListedSize]) -> List<Line> {
  var lines = List<Line>()
  for kind in Set.of(wants.map(want => want.kind)).keys() {
    lines.append(lines_for(kind, needs_of(kind, days, garments, wants), sizes))
  }

  lines.sorted_by(line => line.date)
}

// The season in which a purchase of this kind counts, as a list would give it.
pub fn season_name(kind: Str, wants: [Want]) -> Text {
  wants.filter(want => want.kind == kind and want.count > 0).map(want => want.season_name).join("+")
}

fn needs_of(kind: Str, days: [Day], garments: [Garment], wants: [Want]) -> List<Need> {
  owned = garments.filter(one => one.kind == kind)
  asked = wants.filter(want => want.kind == kind)
  wanted = List.filled_by(12, position => supply.wanted_in(position + 1, kind, asked))
  days.filter_map(day => {
    count = wanted[day.date.month - 1] - supply.count_on(day, owned)
    if count > 0 { Need { day, count } } else { none }
  })
}

fn lines_for(kind: Str, needs: [Need], sizes: [ListedSize]) -> List<Line> {
  bought = purchases(needs, sizes)
  lines = List.filled_by(bought.size, position => Line {
    kind,
    date: bought[position].date,
    purchase: bought[position],
    days: days_helped(bought[position], bought[..position], needs),
  })

  lines + gaps(kind, needs, sizes)
}

// Buys what's missing on each day in turn.
fn purchases(needs: [Need], sizes: [ListedSize]) -> List<Purchase> {
  var bought = List<Purchase>()
  for need in needs {
    missing = need.count - fitting(bought, need.day.length)
    if missing <= 0 { continue }
    size = longest_lasting(sizes, need.day.length) else continue

    // The baby never shrinks, so a size that another has replaced is never chosen again.
    if edit bought.last() is some(last) and last.size == size {
      last.count += missing
    } else {
      bought.push(Purchase { date: need.day.date, size, count: missing })
    }
  }

  bought
}

// Of equals, this is the one that's listed first.
fn longest_lasting(sizes: [ListedSize], length: Length) -> ListedSize? {
  sizes.filter(size => size.range.has(length)).min_by(size => -size.range.longest)
}

// How many of these garments fit at this length.
fn fitting(bought: [Purchase], length: Length) -> Int {
  bought.sum(one => if one.size.range.has(length) { one.count } else { 0 })
}

// The days on which a purchase fits, and the earlier ones aren't enough.
fn days_helped(purchase: Purchase, earlier: [Purchase], needs: [Need]) -> Int {
  needs.count(need => {
    purchase.size.range.has(need.day.length) and fitting(earlier, need.day.length) < need.count
  })
}

// A line for each unbroken run of the days that no size fits.
fn gaps(kind: Str, needs: [Need], sizes: [ListedSize]) -> List<Line> {
  var lines = List<Line>()
  for need in needs {
    if sizes.any(size => size.range.has(need.day.length)) { continue }
    date = need.day.date
    if edit lines.last() is some(last) and last.date.day_number() + last.days == date.day_number() {
      last.days += 1
    } else {
      lines.push(Line { kind, date, purchase: none, days: 1 })
    }
  }

  lines
}
