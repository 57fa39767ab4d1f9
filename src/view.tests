// A Session runs the view with no terminal.
import ./fixtures { baby_folder, disk_with, plan_on, three_bags }

with Fs, Disk, FileInfo, FileControl = disk_with(three_bags())

// Returns the text on the screen, with each run of spaces as one.
fn render(edit session: ui.Session, edit app: App) -> Text {
  frame = session.render((edit provider) => with ui.View = edit provider { show(edit app) })
  frame.text().lines().map(line => line.words().list().join(" ")).join("\n")
}

fn press(edit app: App, keys: Str) -> Text {
  var session = ui.Session.new((80, 24))
  session.send_keys(keys)
  render(edit session, edit app)
}

fn screen_after(keys: Str) -> Text {
  var app = App.load(baby_folder())
  press(edit app, keys)
}

test "the first screen has the three answers" {
  screen = screen_after("")
  expect screen.contains("20 Feb 2027, about 55 cm")
  expect screen.contains("Ann, needed now, for 3 × bodysuit")
  expect screen.contains("│ Feb 2027 │") and screen.contains("│ · 1 × bodysuit │")
  expect screen.contains("1 × hat (Lune 3m): wrong season")
}

test "before the birth, the due date is shown" {
  expect baby_today(plan_on("2026-11-01", three_bags())) == "Due 1 Jan 2027"
}
