import sim
import tasks
import ./fixtures { baby_folder, disk_with, plan_on, three_bags }

with Fs, Disk, FileInfo, FileControl = disk_with(three_bags())

fn opened() -> List<Text> {
  baby_folder().read_opened(plan_on("2027-02-20", three_bags())).keys()
}

test "marks ignore case, and a bag that's no longer listed keeps its line" {
  io.save("baby/opened.txt", "BO\r\nGran\r\ncy")
  expect opened() == ["Bo", "Cy"]
  baby_folder().mark("Bo", false)
  baby_folder().mark("Ann", true)
  expect io.read_text("baby/opened.txt") == "Gran\ncy\nAnn\n"
}

test "a line that was pasted into opened.txt counts, and can be unmarked" {
  io.save("baby/opened.txt", "Ann\n\u{feff}Bo\n")
  expect opened() == ["Ann", "Bo"]
  baby_folder().mark("Bo", false)
  expect io.read_text("baby/opened.txt") == "Ann\n"
}

test "marking a bag leaves the lists alone" {
  before = copy Fs.files
  baby_folder().mark("Ann", true)
  expect Fs.files.size == before.size + 1
    and before.all((name, bytes) => Fs.files.get(name) == bytes)
}

test "bags that are marked at the same time are all kept" {
  run_as_written()
  _ = tasks.map(["Ann", "Bo", "Cy"], bag => baby_folder().mark(bag, true))
  expect opened() == ["Ann", "Bo", "Cy"]
}

test "on a failing disk, each of those marks that succeeded is kept" {
  simulate(() => {
    saved = tasks.map(["Ann", "Bo", "Cy"], bag => {
      baby_folder().mark(bag, true) catch _ { return "" }
      "{bag}\n"
    })

    file = Fs.files.get("baby/opened.txt") else []
    expect saved.all(line => file.contains(line))
  })
}

test "a crash or a failing disk loses no earlier mark" {
  baby_folder().mark("Ann", true)
  simulate(() => sim.with_crashes(() => {
    baby_folder().mark("Bo", true) catch _ {}
  }))

  Disk.restart(Sim.below(9))
  expect opened() == ["Ann"] or opened() == ["Ann", "Bo"]
}

fn expect_mark_reads_back(name: Str) {
  garments = "bag,kind,count,maker,label,season\n\"{name.replace(`"`, `""`)}\",bib,1,Wren,3m,any"
  plan = plan_on("2027-02-20", lists.Sources { ..three_bags(), garments }) catch _ { return }
  bag = plan.bags[0].name
  baby_folder().mark(bag, true)
  expect baby_folder().read_opened(plan).keys() == [bag]
  baby_folder().mark(bag, false)
  expect baby_folder().read_opened(plan).is_empty()
}

test "any bag that can be listed can be marked and unmarked" (name: Text) {
  run_as_written()
  expect_mark_reads_back(name)
}

test "so can one with accents, or with a byte-order mark from a pasted file" {
  expect_mark_reads_back(each("Zoë", "ZOE\u{308}", "\u{feff}Ann"))
}
