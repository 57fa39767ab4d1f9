// How dates, garments and advice are worded, on the screen and on paper.
import time { Date, YearMonth }
import ./garment { Advice, Garment }
import ./supply { LeanDay }

pub fn short_month(month: time.Month) -> Text { time.month_names[month - 1].first_bytes(3) }

pub fn month_and_year(name: YearMonth) -> Text { "{short_month(name.month)} {name.year}" }

pub fn full_date(date: Date) -> Text { "{date.day} {month_and_year(date.year_month())}" }

// Kinds are the parents' own words, so they aren't made plural.
pub fn counted(count: Int, kind: Str) -> Text { "{count} × {kind}" }

pub fn description(one: Garment) -> Text {
  counted(one.count, one.kind) + if one.note.is_empty() { "" } else { ", {one.note}" }
}

pub fn size_label(one: Garment) -> Text { "{one.maker} {one.label}" }

pub fn starting(date: Date, today: Date) -> Text {
  if date == today { "now" } else { "from {full_date(date)}" }
}

pub fn verdict(advice: Advice, today: Date) -> Text {
  match advice {
    :wear(first) => starting(first, today)
    :too_early => "keep for later"
    :outgrown => "outgrown"
    :out_of_season => "wrong season"
  }
}

pub fn warning(kind: Str, lean: LeanDay) -> Text {
  amount = if lean.count == 0 { "no {kind}" } else { "only {counted(lean.count, kind)}" }
  "{amount} on {lean.date.day} {short_month(lean.date.month)}"
}
