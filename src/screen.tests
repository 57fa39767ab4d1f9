// The program on a screen with no terminal, for the tests of every page.
import system { FakeDisk }
import extra/term_ui as ui
import extra/tui { Frame }
import ./app { App }
import ./fixtures { baby_folder, disk_with }
import ./lists { Sources }
import ./model { Family }
import ./view

pub const up = "\x1b[A"
pub const down = "\x1b[B"
pub const right = "\x1b[C"
pub const left = "\x1b[D"

// Each test that uses a Screen provides a FakeDisk of its own, and that's the one that is used
// here.
with Fs, Disk, FileInfo, FileControl = FakeDisk.new()

pub data Screen { app: App, session: ui.Session }

// Starts the program on a folder that has just these lists. `size` is (columns, rows).
pub fn Screen.new(
  sources: Sources,
  today: Str = "2027-01-07",
  size: (Int, Int) = (80, 24),
) -> Screen {
  Fs.files = disk_with(sources).files
  Screen { app: App.load(baby_folder(today)), session: ui.Session.new(size) }
}

pub fn Screen.of_family(family: Family, size: (Int, Int)) -> Screen {
  var screen = Screen(family.sources(), "{family.model().today}", size)
  screen.app.opened = family.opened_bags()
  screen
}

// Starts the program again, on the folder as it now is.
pub fn Screen.restart(edit self) {
  (@app, @session) = (App.load(@app.folder), ui.Session.new((80, 24)))
}

// Returns the text on the screen after these keys, with each run of spaces as one.
pub fn Screen.press(edit self, keys: Str) -> Text {
  @session.send_keys(keys)
  @text()
}

pub fn Screen.text(edit self) -> Text {
  @frame().text().lines().map(line => line.words().list().join(" ")).join("\n")
}

pub fn Screen.frame(edit self) -> Frame {
  @session.render((edit provider) => with ui.View = edit provider { view.show(edit @app) })
}
