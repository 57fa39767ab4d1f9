// The pages that go through the garments a group at a time.
import unicode
import extra/term_ui as ui
import extra/tui { Run, Style }
import ./app { App }
import ./bags { Bag, Item }
import ./garment_table
import ./plan { MonthPlan }
import ./styles
import ./supply { Supply }
import ./words

const supply_width = 36
const more_months = " …"

pub fn month_page(edit app: App) {
  plan = copy app.plan
  names = plan.months.map(one => words.month_and_year(one.month.name()))
  if chooser(names, edit app.month) { app.row = 0 }

  planned = plan.months[app.month]
  days = planned.month.days
  supplies = planned.supplies.filter(supply => supply.wanted > 0)
  lengths = words.lengths(days[0].length, days[days.size - 1].length)
  items = plan.items.filter(item => planned.month.is_suited_by(item.garment))
  ui.with_size((columns, rows) => {
    title = "What suits, of what's wanted, at {lengths}"
    room = max(rows - garment_table.min_rows, 3)
    ui.panel(title, height: :at_most(room), padding: (1, 0), () => {
      per_row = max(columns / (supply_width + 4), 1)
      supply_grid(supplies, per_row, width: max(columns - 4, 1), height: room - 2)
    })

    garments(edit app, items.sorted_by(item => item.garment.kind[..]), app.month)
  })
}

// The worst shortages come first, since the kinds stop at the first that can't be shown whole.
// `width` and `height` are those of the panel's inside.
fn supply_grid(supplies: [Supply], per_row: Size, width: Size, height: Size) {
  ordered = supplies.sorted_by(supply => (-supply.shortage, supply.lean_day is none))
  worst = ordered.first() else return ui.text("Nothing is wanted this month.", style: styles.muted)

  cell_width = min(supply_width, width)
  var shown = 0, rows_left = height
  for row in ordered.chunks(per_row) {
    cells = row.map(supply => Cell.new(supply, cell_width))
    whole = cells.find_where(cell => not cell.fits(rows_left)) else cells.size
    rows_left -= cell_row(cells[..whole])
    shown += whole
    if whole < cells.size { break }
  }

  if shown == 0 {
    // The worst kind gets the whole panel, and if that isn't enough, it's cut between two lines.
    var alone = Cell.new(worst, width)
    if alone.fits(height) { shown = 1 }
    alone.lines.truncate(alone.lines_that_fit(height))
    _ = cell_row([alone])
  }

  // A panel ends in … once it has a line that there's no room for.
  if shown < ordered.size {
    for _ in 0..=height { ui.label(" ") }
  }
}

// One kind on a month's page. It's wrapped here, since the widgets would cut a number to fit.
data Cell { lines: List<Text>, width: Size, style: Style }

// A number is never split, even if that makes its line too wide.
fn Cell.new(supply: Supply, width: Size) -> Cell {
  var lines =
    tui.wrap([Run { text: supply.kind }], width).map(runs => runs.map(run => run.text).join(""))
  for word in supply_counts(supply).words() {
    longer = "{lines[lines.size - 1]} {word}"
    if tui.display_width(longer) <= width {
      lines[lines.size - 1] = longer
    } else {
      lines.push(word)
    }
  }

  Cell { lines: lines.map(line => "{line.trim_end()}"), width, style: supply_style(supply) }
}

fn Cell.lines_that_fit(self, height: Size) -> Size {
  min(@lines.find_where(line => tui.display_width(line) > @width) else @lines.size, height)
}

fn Cell.fits(self, height: Size) -> Bool { @lines_that_fit(height) == @lines.size }

// Returns the row's height, which is fixed so that a full panel doesn't squeeze it.
fn cell_row(cells: [Cell]) -> Size {
  height = cells.map(cell => cell.lines.size).max() else 0
  ui.row(height: :fixed(height), gap: 2, () => {
    for cell in cells {
      ui.text(cell.lines.join("\n"), style: cell.style, width: :fixed(cell.width))
    }
  })

  height
}

fn supply_counts(supply: Supply) -> Text {
  var text = "{supply.suitable}/{supply.wanted}"
  if supply.shortage > 0 { text += ", need {supply.shortage}" }
  if supply.lean_day is some(lean) {
    text += " ({lean.count} on {words.day_and_month(lean.date)})"
  }

  text
}

fn supply_style(supply: Supply) -> Style {
  if supply.shortage > 0 { return styles.short }
  if supply.lean_day is none { styles.good } else { styles.caution }
}

pub fn kind_page(edit app: App) {
  plan = copy app.plan
  if plan.kinds.is_empty() { return nothing_listed() }
  if chooser(plan.kinds, edit app.kind) { app.row = 0 }

  ui.panel("Month by month", padding: (1, 0), () => kind_counts(plan.months, app.kind))
  items = plan.items.filter(item => item.garment.kind == plan.kinds[app.kind])
  garments(edit app, items.sorted_by(item => item.garment.range.shortest), 0)
}

// A column for each of the months that there's room for, and a mark if more follow.
fn kind_counts(months: [MonthPlan], kind: Size) {
  headings = ["", "Wanted", "Suitable", "Short"]
  counts = months.map(planned => planned.supplies[kind])
  largest = counts.map(supply => max(supply.wanted, supply.suitable)).max() else 0
  width = max("Jan".size, "{largest}".size) + 1
  ui.row(() => {
    ui.column(() => {
      for heading in headings { ui.label(heading) }
    })

    ui.with_size(height: :fixed(headings.size), (columns, _) => ui.row(() => {
      has_more = months.size > columns / width
      room = if has_more { max(columns - more_months.char_count(), 0) } else { columns }
      for planned in months.first_items(room / width) {
        supply = planned.supplies[kind]
        name = words.short_month(planned.month.name().month)
        ui.column(width: :fixed(width), () => {
          ui.label(name, style: styles.heading, align: :right)
          ui.label("{supply.wanted}", align: :right)
          ui.label("{supply.suitable}", align: :right)
          ui.label("{supply.shortage}", style: supply_style(supply), align: :right)
        })
      }

      if has_more { ui.label(more_months, style: styles.heading) }
    }))
  })
}

pub fn bag_page(edit app: App) {
  plan = copy app.plan
  if plan.bags.is_empty() { return nothing_listed() }
  names = plan.bags.map(bag => if app.opened.has(bag.name) { "✓ {bag.name}" } else { bag.name })
  if chooser(names, edit app.bag) { app.row = 0 }
  if ui.is_pressed(:char('o')) { app.toggle_opened() }

  bag = plan.bags[app.bag]
  ui.panel(bag.name, padding: (1, 0), () => {
    bag_status(app, bag)
    ui.label(bag_contents(bag))
  })

  garments(edit app, bag.items, 0)
}

fn bag_status(app: App, bag: Bag) {
  if app.opened.has(bag.name) { return ui.label("Opened.", style: styles.good) }
  if bag.goes_whole(app.opened) {
    return ui.label("Pass the whole bag along, unopened.", style: styles.caution)
  }

  first = bag.first_wear()
    else return ui.label("Nothing in it to wear by {words.full_date(app.plan.last_date())}.")
  needed = "It's needed {words.starting(first, app.plan.today)}."
  if app.next_opening()?.bag == app.bag {
    ui.label("Open this one next. {needed}", style: styles.next)
  } else {
    ui.label(needed)
  }
}

fn bag_contents(bag: Bag) -> Text {
  var to_wear = 0, to_keep = 0, to_pass = 0
  for item in bag.items {
    match item.advice {
      :wear(_) => to_wear += item.garment.count
      :too_early => to_keep += item.garment.count
      :outgrown | :out_of_season => to_pass += item.garment.count
    }
  }

  "{to_wear} to wear, {to_keep} to keep for later, {to_pass} to pass along."
}

fn nothing_listed() {
  ui.panel("Garments", height: :fill, padding: (1, 0), () => {
    ui.text("There's nothing in garments.csv yet.", style: styles.muted)
  })
}

fn garments(edit app: App, items: [Item], first_month: Size) {
  app.row = garment_table.show(app.plan, items, first_month, app.row)
}

// A strip of names that Left and Right move along. Returns true if the choice changed.
fn chooser(names: [Text], edit chosen: Size) -> Bool {
  before = copy chosen
  if ui.is_pressed(:left) and chosen > 0 { chosen -= 1 }
  if ui.is_pressed(:right) and chosen + 1 < names.size { chosen += 1 }

  ui.with_size(height: :fixed(1), (columns, _) => ui.row(padding: (1, 0), () => {
    (first, end) = strip_page(names, chosen, columns - 4)
    ui.label(if first > 0 { "◀" } else { " " })
    ui.row(width: :fill, () => {
      for position in first..end {
        ui.label(" {names[position]} ", style: Style { reverse: position == chosen })
      }
    })

    ui.label(if end < names.size { "▶" } else { " " })
  }))

  chosen != before
}

// Splits the names into runs that fit in `width`, and returns the run that has the chosen one.
fn strip_page(names: [Text], chosen: Size, width: Int) -> (Size, Size) {
  var first: Size = 0, used = 0
  for position, name in names {
    needed = unicode.display_width(name) + 2
    if used + needed > width and position > first {
      if position > chosen { return (first, position) }
      (first, used) = (position, 0)
    }

    used += needed
  }

  (first, names.size)
}
