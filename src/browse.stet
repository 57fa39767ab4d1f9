// The pages that go through the garments a group at a time.
import unicode
import extra/term_ui as ui
import extra/tui { Style }
import ./app { App }
import ./bags { Bag, Item }
import ./garment_table
import ./keyboard
import ./plan { MonthPlan }
import ./styles
import ./supply_grid
import ./words

const more_months = " …"

pub fn month_page(edit app: App) {
  plan = copy app.plan
  names = plan.months.map(one => words.month_and_year(one.month.name()))
  if chooser(names, edit app.month) { app.row = 0 }

  planned = plan.months[app.month]
  days = planned.month.days
  supplies = planned.supplies.filter(supply => supply.wanted > 0)
  lengths = words.lengths(days[0].length, days[days.size - 1].length)
  items = plan.items.filter(item => planned.month.is_suited_by(item.garment))
  ui.with_size((columns, rows) => {
    title = "What suits, of what's wanted, at {lengths}"
    supply_grid.show(title, supplies, columns, max_height: rows - garment_table.min_rows)
    garments(edit app, items.sorted_by(item => item.garment.kind[..]), app.month)
  })
}

pub fn kind_page(edit app: App) {
  plan = copy app.plan
  if plan.kinds.is_empty() { return nothing_listed() }
  if chooser(plan.kinds, edit app.kind) { app.row = 0 }

  ui.panel("Month by month", padding: (1, 0), () => kind_counts(plan.months, app.kind))
  items = plan.items.filter(item => item.garment.kind == plan.kinds[app.kind])
  garments(edit app, items.sorted_by(item => item.garment.range.shortest), 0)
}

// A column for each of the months that there's room for, and a mark if more follow.
fn kind_counts(months: [MonthPlan], kind: Size) {
  headings = ["", "Wanted", "Suitable", "Short"]
  counts = months.map(planned => planned.supplies[kind])
  largest = counts.map(supply => max(supply.wanted, supply.suitable)).max() else 0
  width = max("Jan".size, "{largest}".size) + 1
  ui.row(() => {
    ui.column(() => {
      for heading in headings { ui.label(heading) }
    })

    ui.with_size(height: :fixed(headings.size), (columns, _) => ui.row(() => {
      has_more = months.size > columns / width
      room = if has_more { max(columns - more_months.char_count(), 0) } else { columns }
      for planned in months.first_items(room / width) {
        supply = planned.supplies[kind]
        name = words.short_month(planned.month.name().month)
        ui.column(width: :fixed(width), () => {
          ui.label(name, style: styles.heading, align: :right)
          ui.label("{supply.wanted}", align: :right)
          ui.label("{supply.suitable}", align: :right)
          ui.label("{supply.shortage}", style: styles.of_supply(supply), align: :right)
        })
      }

      if has_more { ui.label(more_months, style: styles.heading) }
    }))
  })
}

pub fn bag_page(edit app: App) {
  plan = copy app.plan
  if plan.bags.is_empty() { return nothing_listed() }
  names = plan.bags.map(bag => if app.opened.has(bag.name) { "✓ {bag.name}" } else { bag.name })
  if chooser(names, edit app.bag) { app.row = 0 }
  if keyboard.is_pressed(:mark) { app.toggle_opened() }

  bag = plan.bags[app.bag]
  ui.panel(bag.name, padding: (1, 0), () => {
    bag_status(app, bag)
    ui.label(bag_contents(bag))
  })

  garments(edit app, bag.items, 0)
}

fn bag_status(app: App, bag: Bag) {
  if app.opened.has(bag.name) { return ui.label("Opened.", style: styles.good) }
  if bag.goes_whole(app.opened) {
    return ui.label("Pass the whole bag along, unopened.", style: styles.caution)
  }

  first = bag.first_wear()
    else return ui.label("Nothing in it to wear by {words.full_date(app.plan.last_date())}.")
  needed = "It's needed {words.starting(first, app.plan.today)}."
  if app.next_opening()?.bag == app.bag {
    ui.label("Open this one next. {needed}", style: styles.next)
  } else {
    ui.label(needed)
  }
}

fn bag_contents(bag: Bag) -> Text {
  var to_wear = 0, to_keep = 0, to_pass = 0
  for item in bag.items {
    match item.advice {
      :wear(_) => to_wear += item.garment.count
      :too_early => to_keep += item.garment.count
      :outgrown | :out_of_season => to_pass += item.garment.count
    }
  }

  "{to_wear} to wear, {to_keep} to keep for later, {to_pass} to pass along."
}

fn nothing_listed() {
  ui.panel("Garments", height: :fill, padding: (1, 0), () => {
    ui.text("There's nothing in garments.csv yet.", style: styles.muted)
  })
}

fn garments(edit app: App, items: [Item], first_month: Size) {
  app.row = garment_table.show(app.plan, items, first_month, app.row)
}

// A strip of names that Left and Right move along. Returns true if the choice changed.
fn chooser(names: [Text], edit chosen: Size) -> Bool {
  before = copy chosen
  if keyboard.is_pressed(:previous) and chosen > 0 { chosen -= 1 }
  if keyboard.is_pressed(:next) and chosen + 1 < names.size { chosen += 1 }

  ui.with_size(height: :fixed(1), (columns, _) => ui.row(padding: (1, 0), () => {
    (first, end) = strip_page(names, chosen, columns - 4)
    ui.label(if first > 0 { "◀" } else { " " })
    ui.row(width: :fill, () => {
      for position in first..end {
        ui.label(" {names[position]} ", style: Style { reverse: position == chosen })
      }
    })

    ui.label(if end < names.size { "▶" } else { " " })
  }))

  chosen != before
}

// Splits the names into runs that fit in `width`, and returns the run that has the chosen one.
fn strip_page(names: [Text], chosen: Size, width: Int) -> (Size, Size) {
  var first: Size = 0, used = 0
  for position, name in names {
    needed = unicode.display_width(name) + 2
    if used + needed > width and position > first {
      if position > chosen { return (first, position) }
      (first, used) = (position, 0)
    }

    used += needed
  }

  (first, names.size)
}
