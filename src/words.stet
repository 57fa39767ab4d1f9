// How dates, garments and advice are worded, on the screen and on paper.
import time { Date, YearMonth }
import ./garment { Advice, Garment }
import ./length { Length, in_cm }
import ./season { Season }
import ./shopping { Line, Purchase }
import ./supply { LeanDay, Supply }

pub fn short_month(month: time.Month) -> Text { time.month_names[month - 1].first_bytes(3) }

pub fn month_and_year(name: YearMonth) -> Text { "{short_month(name.month)} {name.year}" }

pub fn day_and_month(date: Date) -> Text { "{date.day} {short_month(date.month)}" }

pub fn full_date(date: Date) -> Text { "{date.day} {month_and_year(date.year_month())}" }

pub fn lengths(shortest: Length, longest: Length) -> Text {
  if shortest == 0 { "up to {in_cm(longest)} cm" } else { "{in_cm(shortest)}–{in_cm(longest)} cm" }
}

// For example, "Mar–May, Sep–Nov".
pub fn months_of(worn_in: Season) -> Text {
  if worn_in == season.all_year { return "any season" }
  starts = worn_in.months.filter(month => not worn_in.has((month + 10) % 12 + 1))
  spans = starts.map(first => {
    var last: time.Month = first
    while worn_in.has(last % 12 + 1) { last = last % 12 + 1 }
    if first == last { short_month(first) } else { "{short_month(first)}–{short_month(last)}" }
  })

  spans.join(", ")
}

expect months_of(season.between(11, 2).union(season.between(6, 6))) == "Jun, Nov–Feb"
expect months_of(season.between(5, 4)) == "any season"

// Kinds are the parents' own words, so they aren't made plural.
pub fn counted(count: Int, kind: Str) -> Text { "{count} × {kind}" }

pub fn description(one: Garment) -> Text {
  counted(one.count, one.kind) + if one.note.is_empty() { "" } else { ", {one.note}" }
}

pub fn size_label(one: Garment) -> Text { "{one.maker} {one.label}" }

pub fn whole_bag(count: Int) -> Text {
  "the whole bag, unopened ({count} {if count == 1 { "garment" } else { "garments" }})"
}

pub fn purchase(kind: Str, one: Purchase) -> Text {
  size = one.size
  range = lengths(size.range.shortest, size.range.longest)
  "{counted(one.count, kind)}, {size.maker} {size.label} ({range})"
}

pub fn shopping_line(line: Line) -> Text {
  what = line.purchase.map(one => purchase(line.kind, one)) else "{line.kind}, no size listed"
  "{what}, for {line.days} {if line.days == 1 { "day" } else { "days" }}"
}

pub fn starting(date: Date, today: Date) -> Text {
  if date == today { "now" } else { "from {full_date(date)}" }
}

pub fn verdict(advice: Advice, today: Date) -> Text {
  match advice {
    :wear(first) => starting(first, today)
    :too_early => "keep for later"
    :outgrown => "outgrown"
    :out_of_season => "wrong season"
  }
}

// For example, "1/2, need 1 (0 on 7 Jan)".
pub fn counts(supply: Supply) -> Text {
  var text = "{supply.suitable}/{supply.wanted}"
  if supply.shortage > 0 { text += ", need {supply.shortage}" }
  if supply.lean_day is some(lean) { text += " ({lean.count} on {day_and_month(lean.date)})" }

  text
}

pub fn warning(kind: Str, lean: LeanDay) -> Text {
  amount = if lean.count == 0 { "no {kind}" } else { "only {counted(lean.count, kind)}" }
  "{amount} on {day_and_month(lean.date)}"
}
