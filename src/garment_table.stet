// A table of garments with a timeline for each, and the details of the one that's selected.
import extra/term_ui as ui
import extra/tui { Run, Style }
import ./bags { Item }
import ./garment { Advice, Garment }
import ./plan { MonthPlan, Plan }
import ./styles
import ./supply { Month }
import ./words

const timeline_months = 12
const max_note_rows = 3
const max_detail_rows = max_note_rows + 3

// The details, the border, the headings, the legend and one garment.
pub const min_rows = max_detail_rows + 5

// From this width, there's room for any garment's count.
const usual_screen = 80

// From this width, each month of a timeline gets two columns.
const wide_screen = 100

table Mark      | glyph: Str | meaning: Str          | style: Style {
  suits         | "■"        | "fits and suits"      | styles.good
  out_of_season | "□"        | "fits, out of season" | styles.caution
  wrong_size    | "·"        | "doesn't fit"         | styles.muted
}

fn mark(one: Garment, month: Month) -> Mark {
  if month.is_suited_by(one) { return :suits }
  if month.days.any(day => one.fits(day.length)) { :out_of_season } else { :wrong_size }
}

// The timelines start at the month whose position is `first_month`. Returns the selected row.
pub fn show(plan: Plan, items: [Item], first_month: Size, selected: Size) -> Size {
  var row = selected
  ui.with_size((columns, _) => ui.panel("Garments", height: :fill, padding: (1, 0), () => {
    if items.is_empty() { return ui.text("None.", style: styles.muted) }
    row = rows(plan, items, first_month, columns, selected)
    legend()
  }))

  if items.get(row) is some(item) { details(plan, item) }
  row
}

fn rows(plan: Plan, items: [Item], first_month: Size, width: Size, selected: Size) -> Size {
  month_width = if width >= wide_screen { 2 } else { 1 }
  months = plan.months[first_month..].first_items(timeline_months)
  initials = months
    .map(one => words.short_month(one.month.name().month).first_bytes(1).pad_end(month_width))
    .join("")
  heading = initials + if first_month + months.size < plan.months.size { "…" } else { "" }
  columns = [
    ui.TableColumn { title: "Garment" },
    ui.TableColumn { title: "Bag", width: :percent(18) },
    ui.TableColumn { title: heading, width: :fixed(heading.char_count()) },
    ui.TableColumn { title: "To wear", width: :fixed("from 28 Feb 2027".size) },
  ]
  ui.table_list("garments", columns, items.size, selected, (row, column) => {
    item = items[row]
    match column {
      0 if width < usual_screen => narrow_description(item.garment)
      0 => ui.label(words.description(item.garment))
      1 => ui.label(item.garment.bag)
      2 => timeline(item.garment, months, month_width)
      else => ui.label(words.verdict(item.advice, plan.today), style: advice_style(item.advice))
    }
  })
}

// A narrow column may cut the words short, but not the count. Measuring it slows each frame.
fn narrow_description(one: Garment) {
  ui.with_size(height: :fixed(1), (columns, _) => {
    has_room = columns >= "{one.count} …".char_count()
    ui.label(if has_room { words.description(one) } else { "…" })
  })
}

table advice_style(advice: Advice) -> Style {
  :wear(_)                    => Style {}
  :too_early                  => styles.muted
  :outgrown or :out_of_season => styles.caution
}

fn timeline(one: Garment, months: [MonthPlan], month_width: Size) {
  runs = months
    .map(planned => mark(one, planned.month))
    .map(shown => Run { text: shown.glyph.repeat(month_width), style: shown.style })
  ui.styled_text(runs, wraps: false)
}

fn legend() {
  ui.row(gap: 3, () => {
    for shown in Mark.all {
      ui.label("{shown.glyph} {shown.meaning}", style: shown.style)
    }
  })
}

// These wrap, since the table's columns may have cut the bag and the note short.
fn details(plan: Plan, item: Item) {
  one = item.garment
  ui.column(height: :at_most(max_detail_rows), padding: (1, 0), () => {
    ui.text(fit_summary(plan, one))
    ui.text("For {words.months_of(one.season)}. {explanation(plan, item)}")
    ui.column(height: :at_most(max_note_rows), () => {
      ui.text("Bag: {one.bag}" + if one.note.is_empty() { "" } else { ". Note: {one.note}" })
    })
  })
}

fn fit_summary(plan: Plan, one: Garment) -> Text {
  size = "{words.size_label(one)} is {words.lengths(one.range.shortest, one.range.longest)}."
  fitting = plan.days.filter(day => one.fits(day.length))
  last = fitting.last() else return size
  is_open_ended = last.date == plan.last_date()
  until = if is_open_ended { "onward" } else { "until {words.full_date(last.date)}" }
  "{size} Fits {words.starting(fitting[0].date, plan.today)} {until}."
}

fn explanation(plan: Plan, item: Item) -> Text {
  match item.advice {
    :wear(first) => "Wear it {words.starting(first, plan.today)}."
    :too_early => "Keep it: its turn may come after your estimate ends."
    :outgrown => "Pass it along: it won't fit again."
    :out_of_season => "Pass it along: its fitting dates miss its season."
  }
}
