// What the screen shows, and what each key does.
import extra/term_ui as ui
import extra/tui { Run }
import ./app { App, Page }
import ./browse
import ./keyboard
import ./length
import ./plan { Plan }
import ./report { Section }
import ./shopping_page
import ./styles
import ./words

pub fn show(edit app: App) {
  ui.intercept_keys(event => {
    app.notice = none
    shopping_page.before_key(edit app, event)
    false
  })

  ui.row(gap: 1, padding: (1, 0), () => {
    ui.label("The Next Box of Clothes", style: styles.heading)
    ui.spacer()
    ui.label(baby_today(app.plan))
  })

  page_tabs(edit app)
  match app.page {
    :plan => plan_page(app)
    :months => browse.month_page(edit app)
    :kinds => browse.kind_page(edit app)
    :bags => browse.bag_page(edit app)
    :shopping => shopping_page.show(edit app)
  }

  footer(edit app)
}

fn page_tabs(edit app: App) {
  ui.row(gap: 3, padding: (1, 0), () => {
    for page in Page.all {
      if keyboard.asks_for(page) { app.go_to(page) }
      style = if page == app.page { styles.current_page } else { styles.muted }
      ui.label("[{page.key}] {page.title}", style: style)
    }
  })
}

fn footer(edit app: App) {
  if keyboard.is_pressed(:reload) { app.reload() }
  if keyboard.is_pressed(:print) {
    app.prints_on_exit = true
    ui.quit()
  }

  if keyboard.is_pressed(:quit) { ui.quit() }
  ui.column(padding: (1, 0), () => {
    if app.notice is some(notice) { return ui.text(notice.text(), style: styles.caution) }
    ui.label("{page_keys(app.page)}  r reload  p print and quit  q quit", style: styles.muted)
  })
}

table page_keys(page: Page) -> Str {
  :plan or :months or :kinds => "←→ choose  ↑↓ scroll"
  :bags                      => "←→ choose  ↑↓ scroll  o opened or not"
  :shopping                  => "↑↓ choose  x tick as bought"
}

fn baby_today(plan: Plan) -> Text {
  first = plan.days[0]
  if first.date > plan.today { return "Due {words.full_date(first.date)}" }
  "{words.full_date(plan.today)}, about {length.in_cm(first.length)} cm"
}

fn plan_page(app: App) {
  next = report.open_next(app.plan, app.opened)
  ui.panel(next.title, padding: (1, 0), () => {
    [entry] = next.entries else return ui.text(next.if_empty, style: styles.muted)
    ui.styled_text([
      Run { text: entry.heading, style: styles.next },
      Run { text: ", {entry.lines.join(" ")}" },
    ])
    ui.label("Press b to look inside, and then o to mark it as opened.", style: styles.muted)
  })

  needed = report.still_needed(app.plan)
  spare = report.pass_along(app.plan, app.opened)
  ui.row(height: :fill, () => {
    section_panel(needed)
    section_panel(spare)
  })

  if keyboard.is_pressed(:previous) { ui.focus(needed.title) }
  if keyboard.is_pressed(:next) { ui.focus(spare.title) }
}

fn section_panel(section: Section) {
  ui.panel(section.title, width: :fill, padding: (1, 0), () => {
    if section.entries.is_empty() { ui.text(section.if_empty, style: styles.muted) }
    ui.scroll_list(section.title, section.entries.size, position => {
      entry = section.entries[position]
      ui.label(entry.heading, style: styles.heading)
      for line in entry.lines {
        ui.row(gap: 1, () => {
          ui.label("·", style: styles.muted)
          ui.text(line, width: :fill)
        })
      }
    })
  })
}
