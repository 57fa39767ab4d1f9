// The pages that go through the garments a group at a time.
import unicode
import extra/term_ui as ui
import extra/tui { Style }
import ./app { App }
import ./bags { Item }
import ./garment_table
import ./styles
import ./supply { Supply }
import ./words

const supply_width = 36

pub fn month_page(edit app: App) {
  plan = app.plan
  names = plan.months.map(one => words.month_and_year(one.month.name()))
  if chooser(names, edit app.month) { app.row = 0 }

  planned = plan.months[app.month]
  days = planned.month.days
  supplies = planned.supplies.filter(supply => supply.wanted > 0)
  lengths = words.lengths(days[0].length, days[days.size - 1].length)
  items = plan.items.filter(item => planned.month.is_suited_by(item.garment))
  ui.with_size((columns, rows) => {
    title = "What suits, of what's wanted, at {lengths}"
    ui.panel(title, height: :at_most(rows / 2), padding: (1, 0), () => {
      supply_grid(supplies, max(columns / (supply_width + 4), 1))
    })

    garments(edit app, items.sorted_by(item => item.garment.kind[..]), app.month)
  })
}

// The worst shortages come first, in case there isn't room for every kind.
fn supply_grid(supplies: [Supply], per_row: Size) {
  if supplies.is_empty() {
    ui.text("Nothing is wanted this month.", style: styles.muted)
  }

  ordered = supplies.sorted_by(supply => (-supply.shortage, supply.lean_day is none))
  for line in ordered.chunks(per_row) {
    ui.row(gap: 2, () => {
      for supply in line {
        ui.text(supply_text(supply), style: supply_style(supply), width: :fixed(supply_width))
      }
    })
  }
}

fn supply_text(supply: Supply) -> Text {
  var text = "{supply.kind} {supply.suitable}/{supply.wanted}"
  if supply.shortage > 0 { text += ", need {supply.shortage}" }
  if supply.lean_day is some(lean) {
    text += " ({lean.count} on {words.day_and_month(lean.date)})"
  }

  text
}

fn supply_style(supply: Supply) -> Style {
  if supply.shortage > 0 { return styles.short }
  if supply.lean_day is none { styles.good } else { styles.caution }
}

fn garments(edit app: App, items: [Item], first_month: Size) {
  app.row = garment_table.show(app.plan, items, first_month, app.row)
}

// A strip of names that Left and Right move along. Returns true if the choice changed.
fn chooser(names: [Text], edit chosen: Size) -> Bool {
  before = copy chosen
  if ui.is_pressed(:left) and chosen > 0 { chosen -= 1 }
  if ui.is_pressed(:right) and chosen + 1 < names.size { chosen += 1 }

  ui.with_size(height: :fixed(1), (columns, _) => ui.row(padding: (1, 0), () => {
    (first, end) = strip_page(names, chosen, columns - 4)
    ui.label(if first > 0 { "◀" } else { " " })
    ui.row(width: :fill, () => {
      for position in first..end {
        ui.label(" {names[position]} ", style: Style { reverse: position == chosen })
      }
    })

    ui.label(if end < names.size { "▶" } else { " " })
  }))

  chosen != before
}

// Splits the names into runs that fit in `width`, and returns the run that has the chosen one.
fn strip_page(names: [Text], chosen: Size, width: Int) -> (Size, Size) {
  var first: Size = 0, used = 0
  for position, name in names {
    needed = unicode.display_width(name) + 2
    if used + needed > width and position > first {
      if position > chosen { return (first, position) }
      (first, used) = (position, 0)
    }

    used += needed
  }

  (first, names.size)
}
