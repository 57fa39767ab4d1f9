// nextbox FOLDER [--today DATE] [--print]
import cli
import io
import screen_io { ScreenIo }
import system
import terminal
import time
import extra/term_ui as ui
import ./app { App }
import ./folder { Folder }
import ./report
import ./view

// The five lists are never changed: only marking and ticking write, to opened.txt and bought.csv.
claim never uses files except [files.read, Folder.mark, Folder.tick]

// Browses bags of baby clothes by when they'll fit and suit the season. FOLDER holds garments.csv,
// sizes.csv, growth.csv, seasons.csv and wanted.csv.
data Options {
  folder: cli.File,
  today: time.Date?,  // plan from this date, such as 2027-03-25
  print: Bool,        // print the plan, and don't open the screen
}

Options is cli.Cli { folder as "FOLDER", today as "--today DATE" }

// How long the program has to finish after a signal such as SIGTERM.
const time_to_stop = 5s

// Takes over the terminal, runs the view until it ends, and then puts the terminal back.
fn run_on_screen(edit app: App) -> ui.Ending {
  (ending, received) = terminal.full_screen(time_to_stop, screen => with ScreenIo = screen.io() {
    ui.run(edit app, (edit draft, edit provider) => with ui.View = edit provider {
      view.show(edit draft)
    })
  })

  // If a signal stopped the program, it exits by that signal once main has returned.
  if received is some(signal) { Signals.exit_with_signal(signal) }
  ending
}

fn main() -> u8 {
  options = cli.read<Options>("nextbox") catch e { return cli.report(e) }
  var app = App.load(Folder { path: options.folder.path(), fixed_date: options.today }) catch e {
    return io.report(1, system.unquoted_line("nextbox: {e}"))
  }

  if not options.print {
    ending = run_on_screen(edit app) catch e {
      return io.report(1, "nextbox: can't use the terminal (try --print): {e}")
    }

    if ending is :interrupted { return 130 }  // as a shell reports Ctrl-C
  }

  if options.print or app.prints_on_exit {
    io.write_stdout(report.text(app.plan, app.opened)) catch e {
      return io.report(1, "nextbox: can't print the plan: {e}")
    }
  }

  0
}
