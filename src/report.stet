// The answers: which bag to open next, what's still needed, what to buy and what to pass along.
import unicode
import ./bags { Bag }
import ./garment { Garment, total }
import ./plan { MonthPlan, Plan }
import ./words

// A bag, a month or a date, and what there is to say about it.
pub data Entry { heading: Text, lines: List<Text> }

pub data Section { title: Text, entries: List<Entry>, if_empty: Text }

pub fn open_next(plan: Plan, opened: Set<Text>) -> Section {
  var entries = List<Entry>()
  if plan.next_opening(opened) is some(next) {
    bag = plan.bags[next.bag]
    first = bag.items.filter(item => item.first_wear() == next.date).map(item => item.garment)
    line = "needed {words.starting(next.date, plan.today)}, for {tally(first)}"
    entries.push(Entry { heading: bag.name, lines: [line] })
  }

  if_empty = "No unopened bag has anything to wear by {words.full_date(plan.last_date())}."
  Section { title: "Open next", entries, if_empty }
}

fn tally(garments: [Garment]) -> Text {
  garments
    .group_by(one => copy one.kind)
    .map((kind, alike) => words.counted(total(alike), kind))
    .join(", ")
}

pub fn still_needed(plan: Plan) -> Section {
  entries = plan.months.map(needs).filter(entry => not entry.lines.is_empty())
  Section { title: "Still needed", entries, if_empty: nothing_needed(plan) }
}

pub fn nothing_needed(plan: Plan) -> Text { "Nothing, up to {words.full_date(plan.last_date())}." }

fn needs(planned: MonthPlan) -> Entry {
  shortages = planned.supplies
    .filter(supply => supply.shortage > 0)
    .map(supply => words.counted(supply.shortage, supply.kind))
  warnings = planned.supplies.filter_map(
    supply => supply.lean_day.map(lean => "({words.warning(supply.kind, lean)})")
  )
  Entry { heading: words.month_and_year(planned.month.name()), lines: shortages + warnings }
}

fn to_buy(plan: Plan) -> Section {
  entries = plan.shopping.chunks_by(line => line.date).map(lines => Entry {
    heading: words.starting(lines[0].date, plan.today),
    lines: lines.map(line => words.shopping_line(line)),
  })

  Section { title: "To buy", entries, if_empty: nothing_needed(plan) }
}

spec fn count_in(plan: Plan, bag: Text) -> Int {
  plan.items.filter(item => item.garment.bag == bag).sum(item => item.garment.count)
}

pub fn pass_along(plan: Plan, opened: Set<Text>) -> Section {
  // A whole bag is listed once, with just one line, which counts every garment that's in it.
  claim result.entries.all_distinct(entry => entry.heading)
  claim every bag in plan.bags {
    if bag.goes_whole(opened) {
      any entry in result.entries {
        entry.heading == bag.name and entry.lines == [words.whole_bag(count_in(plan, bag.name))]
      }
    }
  }

  entries =
    plan.bags.map(bag => spares(plan, bag, opened)).filter(entry => not entry.lines.is_empty())
  Section { title: "Pass along", entries, if_empty: "Nothing yet." }
}

fn spares(plan: Plan, bag: Bag, opened: Set<Text>) -> Entry {
  if bag.goes_whole(opened) {
    count = bag.items.sum(item => item.garment.count)
    return Entry { heading: bag.name, lines: [words.whole_bag(count)] }
  }

  lines = bag.items.filter(item => item.advice.is_pass_along()).map(item => {
    reason = words.verdict(item.advice, plan.today)
    "{words.description(item.garment)} ({words.size_label(item.garment)}): {reason}"
  })

  Entry { heading: bag.name, lines }
}

// The whole report as plain text.
pub fn text(plan: Plan, opened: Set<Text>) -> Text {
  var out =
    "Baby clothes from {words.full_date(plan.today)} to {words.full_date(plan.last_date())}\n"
  sections = [open_next(plan, opened), still_needed(plan), to_buy(plan), pass_along(plan, opened)]
  for section in sections {
    out += "\n{section.title}\n"
    if section.entries.is_empty() { out += "  {section.if_empty}\n" }
    width = section.entries.map(entry => unicode.display_width(entry.heading)).max() else 0
    for entry in section.entries {
      for position, line in entry.lines {
        heading: Str = if position == 0 { entry.heading } else { "" }
        out += "  {unicode.pad_end(heading, width)}  {line}\n"
      }
    }
  }

  out
}
