// These tests run the real main on a fake terminal. Time is simulated, so waiting takes no time.
import io
import sockets { FakeSignals }
import system { FakeEnv, FakeLog, FakeStdin, FakeStdout }
import tasks
import unix { FakeTerminal }
import ./fixtures { disk_with, example, late_bags, three_bags, two_vests }
import ./lists { Sources }

with Env = FakeEnv { vars: Map(), arguments: ["baby", "--today", "2027-02-20"] },
  Fs, Disk, FileInfo, FileControl = disk_with(three_bags()),
  Log = FakeLog.new(),
  Signals = FakeSignals.new(),
  Stdin = FakeStdin { input: [], stays_open: true },
  Stdout, Console = FakeStdout.new(),
  Terminal = FakeTerminal.new()

test "q quits, and the terminal is put back" {
  // If the q were lost, the program would rightly keep running.
  run_as_written()
  Stdin.after(2s, "q")
  expect main() == 0 and Terminal.mode is :normal
  expect Stdout.out.contains("Open next") and not Stdout.out.contains("Baby clothes from")
}

test "Ctrl-C isn't a success" {
  run_as_written()
  Stdin.after(1s, "\x03")
  expect main() == 130
}

test "the terminal is put back after SIGTERM" {
  run_as_written()  // If the signal were lost, the program would rightly keep running.
  Signals.after(1s, :term)
  _ = main()
  expect Terminal.mode is :normal and Signals.exit_signal == :term
}

test "with no terminal, the program stops and says why" {
  Terminal.attached = false
  expect main() == 1 and Log.lines.any(line => line.contains("can't use the terminal"))
}

test "p leaves the plan printed once the screen has closed" {
  run_as_written()
  Stdin.after(1s, "p")
  expect main() == 0 and Stdout.out.ends_with("1 × hat (Lune 3m): wrong season\n")
}

test "p prints a bag row by row once it's marked, and whole once it's unmarked" {
  run_as_written()
  (marks, jo) = each(
    ("o", "2 × vest (Lune 1m): outgrown\n       3 × romper, lemons (Wren 3m): wrong season"),
    ("oo", "the whole bag, unopened (5 garments)"),
  )
  Fs.files = disk_with(late_bags()).files
  Env.arguments = ["baby", "--today", "2027-02-01"]
  left = "\x1b[D"
  Stdin.after(1s, "b{left}{marks}p")
  expect main() == 0
  expect Stdout.out.ends_with("""
    Pass along
      Jo   {jo}
      Sam  1 × vest (Lune 1m): outgrown
      Kit  the whole bag, unopened (1 garment)

    """)
}

test "p prints the lists as they were last loaded, so an edit needs r first" {
  run_as_written()
  keys = each("p", "rp")
  Fs.files = disk_with(example()).files
  Env.arguments = ["baby", "--today", "2027-01-07"]
  Stdin.after(2s, keys)
  (exit_code, _) = tasks.all(
    () => main(),
    () => {
      _ = tasks.sleep(1s)
      io.append_lines("baby/wanted.csv", "bib,2,any\n")
    },
  )

  expect exit_code == 0
  if keys == "p" {
    expect Stdout.out.ends_with(report.text(fixtures.plan_on("2027-01-07", example()), Set()))
    expect not Stdout.out.contains("bib")
  } else {
    expect Stdout.out.contains("\n  Jan 2027  1 × cardigan\n            2 × bib\n")
  }
}

test "--print needs no terminal" {
  Terminal.attached = false
  Env.arguments.push("--print")
  expect main() == 0 and Stdout.out.starts_with("Baby clothes from 20 Feb 2027")
}

test "a mistake in a list stops the program" {
  Fs.files["baby/wanted.csv"] = copy "kind,count,season\nhat,lots,any".bytes
  expect main() == 1 and Stdout.out.is_empty()
  expect Log.lines == [`nextbox: wanted.csv, line 2: "lots" isn't a whole number`]
}

test "a kind that's wanted twice, once with a Turkish capital, stops the program" {
  wanted = example().wanted + "İçlik,3,any\niçlik,2,any\n"
  Fs.files = disk_with(Sources { ..example(), wanted }).files
  expect main() == 1 and Stdout.out.is_empty()
  expect Log.lines
    == [`nextbox: wanted.csv, line 11: "İçlik" already has a count for some of these months`]
}

test "a missing list stops the program" {
  _ = Fs.files.swap_remove("baby/sizes.csv")
  expect main() == 1
  expect Log.lines == [`nextbox: "baby/sizes.csv": no such file or folder`]
}

test "a file that's saved as Latin-1 stops the program, which gives the line" {
  file = each(
    "garments.csv",
    "sizes.csv",
    "growth.csv",
    "seasons.csv",
    "wanted.csv",
    "bought.csv",
    "opened.txt",
  )
  Fs.files["baby/{file}"] = concat(["name\nZo", [0xeb]])
  expect main() == 1
  expect Log.lines == ["nextbox: {file}, line 2: it isn't UTF-8, so save the file as UTF-8"]
}

test "an opened.txt whose lines end in CR alone stops the program" {
  Fs.files["baby/opened.txt"] = copy "Jo\rSam\r".bytes
  expect main() == 1 and Stdout.out.is_empty()
  expect Log.lines == ["nextbox: opened.txt, line 1: a CR isn't followed by an LF"]
}

// The simulated clock starts at 09:00 UTC on 1 March 2027.
test "without --today, the plan starts on the local date" {
  (zone, today) = each(("UTC", "1 Mar"), ("HST10", "28 Feb"))
  Env.vars["TZ"] = zone
  Env.arguments = ["baby", "--print"]
  expect main() == 0 and Stdout.out.starts_with("Baby clothes from {today} 2027")
}

// The rows of lists in which one bag has all that's wanted.
data OneBag {
  garments: Text = "Jo,bodysuit,7,Maple,3m,any,",
  sizes: Text = "Maple,3m,21.5 in,24 in",
  growth: Text = "2027-01-01,55\n2027-02-28,60",
  wanted: Text = "bodysuit,7,any",
}

const one_bag_plan = """
  Baby clothes from 7 Jan 2027 to 28 Feb 2027

  Open next
    Jo  needed now, for 7 × bodysuit

  Still needed
    Nothing, up to 28 Feb 2027.

  To buy
    Nothing, up to 28 Feb 2027.

  Pass along
    Nothing yet.

  """

// Prints the plan for these lists, and returns the exit code.
fn OneBag.run(self) -> u8 {
  sources = Sources {
    garments: "bag,kind,count,maker,label,season,note\n{@garments}",
    sizes: "maker,label,from,to\n{@sizes}",
    growth: "date,length\n{@growth}",
    seasons: "season,from,to\nwinter,Dec,Feb",
    wanted: "kind,count,season\n{@wanted}",
  }

  Fs.files = disk_with(sources).files
  Env.arguments = ["baby", "--today", "2027-01-07", "--print"]
  main()
}

fn expect_refused(rows: OneBag, message: Str) {
  expect rows.run() == 1 and Stdout.out.is_empty()
  expect Log.lines == ["nextbox: {message}"]
}

test "a size in inches that has no unit is refused, and isn't passed along" {
  (range, cell) =
    each(("21.5,24", "21.5"), ("24,26.5 in", "24"), (",24", "24"), ("39.99,62", "39.99"))
  expect_refused(
    OneBag { sizes: "Maple,3m,{range}" },
    "sizes.csv, line 2: \"{cell}\" needs a unit, so add \"in\" or \"cm\"",
  )
}

test "a baby's length in inches that has no unit is refused" {
  expect_refused(
    OneBag { growth: "2027-01-01,22\n2027-02-28,60" },
    `growth.csv, line 2: "22" needs a unit, so add "in" or "cm"`,
  )
}

test "a length with a unit, a blank, 0, or 40 or more is read as it's written" {
  rows = each(
    OneBag {},
    OneBag { sizes: "Maple,3m,40,62" },
    OneBag { sizes: "Maple,3m,0,62" },
    OneBag { sizes: "Maple,3m,,62" },
    OneBag { sizes: "Maple,3m,32 cm,62" },
    OneBag { growth: "2027-01-01,22 in\n2027-02-28,60" },
  )
  expect rows.run() == 0 and Stdout.out == one_bag_plan.bytes
}

test "a kind that's wanted in the plural is refused, and isn't short" {
  expect_refused(
    OneBag { wanted: "Bodysuits,7,any" },
    `garments.csv, line 2: "Bodysuits" and "bodysuit" look like one kind, so use one spelling`,
  )
}

test "a kind that garments.csv has in both the singular and the plural is refused" {
  garments = OneBag {}.garments + "\nJo,dress,1,Maple,3m,any,\nJo,dresses,2,Maple,3m,any,"
  expect_refused(
    OneBag { garments },
    `garments.csv, line 4: "dress" and "dresses" look like one kind, so use one spelling`,
  )
}

test "a wanted kind that no garment has is just short" {
  expect OneBag { wanted: "bodysuit,7,any\ntrousers,3,any" }.run() == 0
  expect Stdout.out.contains("Still needed\n  Jan 2027  3 × trousers\n  Feb 2027  3 × trousers\n\n")
}

test "a mistake in bought.csv stops the program" {
  (row, message) = each(
    ("vest,1,Wren,9m,any", `sizes.csv has no lengths for Wren "9m"`),
    ("vests,1,Wren,3m,any", `"vest" and "vests" look like one kind, so use one spelling`),
  )
  bought = "kind,count,maker,label,season\n{row}"
  Fs.files = disk_with(Sources { ..two_vests(), bought }).files
  expect main() == 1 and Stdout.out.is_empty()
  expect Log.lines == ["nextbox: bought.csv, line 2: {message}"]
}

// Prints the plan for the example with one more row in sizes.csv, and returns the exit code.
fn print_with_size(row: Str) -> u8 {
  Fs.files = disk_with(Sources { ..example(), sizes: example().sizes + row }).files
  Env.arguments = ["baby", "--today", "2027-01-07", "--print"]
  main()
}

test "a size above 62 cm with a blank from is refused, though no garment has it" {
  expect print_with_size("Nordvik,92,,{each("92", "62.01", "24.5 in")}") == 1
  expect Stdout.out.is_empty()
  expect Log.lines == [
    `nextbox: sizes.csv, line 20: "from" can be blank only up to 62 cm,`
      + " so give the shortest length that this size fits",
  ]
}

test "a first size may have a blank from, and any size a from of 0" {
  (row, line) = each(
    ("Nordvik,first,,62", "Nordvik first (up to 62 cm), for 17 days"),
    ("Nordvik,first,,24 in", "Nordvik first (up to 61 cm), for 17 days"),
    ("Nordvik,92,0,92", "Nordvik 92 (up to 92 cm), for 17 days"),
  )
  expect print_with_size(row) == 0
  expect Stdout.out.words().list().join(" ").contains("To buy now 3 × trousers, {line}")
}

test "a large size with both its ends changes nothing for a small baby" {
  expect print_with_size("Nordvik,92,86,92") == 0
  expect Stdout.out == report.text(fixtures.plan_on("2027-01-07", example()), Set()).bytes
}
