// These tests run the real main on a fake terminal. Time is simulated, so waiting takes no time.
import sockets { FakeSignals }
import system { FakeEnv, FakeLog, FakeStdin, FakeStdout }
import unix { FakeTerminal }
import ./fixtures { disk_with, three_bags }

with Env = FakeEnv { vars: Map(), arguments: ["baby", "--today", "2027-02-20"] },
  Fs, Disk, FileInfo, FileControl = disk_with(three_bags()),
  Log = FakeLog.new(),
  Signals = FakeSignals.new(),
  Stdin = FakeStdin { input: [], stays_open: true },
  Stdout, Console = FakeStdout.new(),
  Terminal = FakeTerminal.new()

test "q quits, and the terminal is put back" {
  // If the q were lost, the program would rightly keep running.
  run_as_written()
  Stdin.after(2s, "q")
  expect main() == 0 and Terminal.mode is :normal
  expect Stdout.out.contains("Open next") and not Stdout.out.contains("Baby clothes from")
}

test "Ctrl-C isn't a success" {
  run_as_written()
  Stdin.after(1s, "\x03")
  expect main() == 130
}

test "the terminal is put back after SIGTERM" {
  run_as_written()  // If the signal were lost, the program would rightly keep running.
  Signals.after(1s, :term)
  _ = main()
  expect Terminal.mode is :normal and Signals.exit_signal == :term
}

test "it says so if there's no terminal" {
  Terminal.attached = false
  expect main() == 1 and Log.lines.any(line => line.contains("can't use the terminal"))
}

test "p leaves the plan printed once the screen has closed" {
  run_as_written()
  Stdin.after(1s, "p")
  expect main() == 0 and Stdout.out.ends_with("1 × hat (Lune 3m): wrong season\n")
}

test "--print needs no terminal" {
  Terminal.attached = false
  Env.arguments.push("--print")
  expect main() == 0 and Stdout.out.starts_with("Baby clothes from 20 Feb 2027")
}

test "a mistake in a list stops the program" {
  Fs.files["baby/wanted.csv"] = copy "kind,count,season\nhat,lots,any".bytes
  expect main() == 1 and Stdout.out.is_empty()
  expect Log.lines == [`nextbox: wanted.csv, line 2: "lots" isn't a whole number`]
}

test "so does a list that's missing" {
  _ = Fs.files.swap_remove("baby/sizes.csv")
  expect main() == 1
  expect Log.lines == [`nextbox: "baby/sizes.csv": no such file or folder`]
}

test "so does a file that's saved as Latin-1, with its line" {
  file = each("garments.csv", "sizes.csv", "growth.csv", "seasons.csv", "wanted.csv", "opened.txt")
  Fs.files["baby/{file}"] = concat(["name\nZo", [0xeb]])
  expect main() == 1
  expect Log.lines == ["nextbox: {file}, line 2: it isn't UTF-8, so save the file as UTF-8"]
}

// The simulated clock starts at 09:00 UTC on 1 March 2027.
test "without --today, the plan starts on the local date" {
  (zone, today) = each(("UTC", "1 Mar"), ("HST10", "28 Feb"))
  Env.vars["TZ"] = zone
  Env.arguments = ["baby", "--print"]
  expect main() == 0 and Stdout.out.starts_with("Baby clothes from {today} 2027")
}
