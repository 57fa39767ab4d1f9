// The page that lists what to buy.
import extra/term_ui as ui
import extra/tui { Event }
import ./app { App }
import ./keyboard { Command }
import ./report
import ./styles
import ./words

pub fn show(edit app: App) {
  if keyboard.is_pressed(:tick) { app.tick() }

  plan = copy app.plan
  lines = plan.shopping
  ui.panel("To buy", height: :fill, padding: (1, 0), () => {
    if lines.is_empty() {
      return ui.text(report.nothing_needed(plan), style: styles.muted)
    }

    var clicked: Size? = none
    selected = ui.list("shopping", lines.size, app.row, position => {
      line = lines[position]
      if ui.is_clicked() { clicked = position }
      if position == 0 or lines[position - 1].date != line.date {
        ui.label(words.starting(line.date, plan.today), style: styles.heading)
      }

      ui.row(gap: 1, () => {
        ui.label("·", style: styles.muted)
        ui.text(words.shopping_line(line), width: :fill)
      })
    })

    // A click chooses a line even if it's already selected.
    if clicked is not none or selected != app.row { app.choose_line(clicked else selected) }
  })

  // The selected line's heading may have scrolled out of sight.
  if lines.get(app.row) is some(line) {
    ui.column(padding: (1, 0), () => ui.label("Needed {words.starting(line.date, plan.today)}."))
  }
}

// Any of the program's keys but x lets x work again, even one that has nothing to do on this page.
// The view passes each key here, since intercepting them a second time would slow each frame.
pub fn before_key(edit app: App, event: Event) {
  :key(key, :plain) = event else return
  if keyboard.is_used(key) and key != Command.tick.key { app.allow_tick() }
}
