import file_details
import sim
import tasks
import ./garment { Count, ListedSize }
import ./fixtures { baby_folder, bodysuit, date, disk_with, plan_on, three_bags }
import ./sheet { Mistake }

with Fs, Disk, FileInfo, FileControl = disk_with(three_bags())

fn opened() -> List<Text> {
  baby_folder().read_opened(plan_on("2027-02-20", three_bags())).keys()
}

test "marks ignore case, and a bag that's no longer listed keeps its line" {
  io.save("baby/opened.txt", "BO\r\nGran\r\ncy")
  expect opened() == ["Bo", "Cy"]
  baby_folder().mark("Bo", false)
  baby_folder().mark("Ann", true)
  expect io.read_text("baby/opened.txt") == "Gran\ncy\nAnn\n"
}

test "a line that was pasted into opened.txt counts, and can be unmarked" {
  io.save("baby/opened.txt", "Ann\n\u{feff}Bo\n")
  expect opened() == ["Ann", "Bo"]
  baby_folder().mark("Bo", false)
  expect io.read_text("baby/opened.txt") == "Ann\n"
}

test "an opened.txt whose lines end in CR alone is neither read nor rewritten" {
  (text, number) = each(("Ann\rBo\r", 1), ("Ann\r", 1), ("Ann\r\n\nBo\rCy\n", 3), ("Bo\r\r\n", 1))
  io.save("baby/opened.txt", text)
  expect opened() fails Mistake { file: "opened.txt", line, .. } and line == number
  expect baby_folder().mark("Cy", true) fails Mistake { file: "opened.txt", .. }
  expect io.read_text("baby/opened.txt") == text
}

test "marking a bag leaves the lists alone" {
  before = copy Fs.files
  baby_folder().mark("Ann", true)
  expect Fs.files.size == before.size + 1
    and before.all((name, bytes) => Fs.files.get(name) == bytes)
}

test "a mark is refused if opened.txt is a link to a list" {
  file_details.make_symlink("garments.csv", "baby/opened.txt")
  expect baby_folder().mark("Ann", true) fails Mistake {
    file: "opened.txt",
    message: "it's linked with garments.csv, so remove the link",
    ..,
  }

  expect io.read_text("baby/garments.csv") == three_bags().garments
}

fn link(name: Str, to: Str) {
  file_details.make_symlink_below(io.Folder.open_to_edit("baby"), name, to)
}

type Link = to_list | from_list | through_another

// Links `file` with each of the folder's files in each way. Returns that one's name and text.
fn link_with_each(file: Str) -> (Text, Text) {
  list = each(Fs.files.keys()).trim_prefix("baby/")
  before = io.read_text("baby/{list}")
  match each(Link.all) {
    :to_list => link(file, to: list)
    :from_list => {
      io.rename("baby/{list}", "baby/{file}")
      link(list, to: file)
    }
    :through_another => {
      link("other", to: list)
      link(file, to: "other")
    }
  }

  (list, before)
}

test "no list changes, nor bought.csv, however it's linked with opened.txt" {
  tick(1)
  (list, before) = link_with_each("opened.txt")
  baby_folder().mark("Ann", each(true, false)) catch _ {}
  expect io.read_text("baby/{list}") == before
}

test "bags that are marked at the same time are all kept" {
  run_as_written()
  _ = tasks.map(["Ann", "Bo", "Cy"], bag => baby_folder().mark(bag, true))
  expect opened() == ["Ann", "Bo", "Cy"]
}

test "of marks made at once on a failing disk, each that succeeded is kept" {
  simulate(() => {
    saved = tasks.map(["Ann", "Bo", "Cy"], bag => {
      baby_folder().mark(bag, true) catch _ { return "" }
      "{bag}\n"
    })

    file = Fs.files.get("baby/opened.txt") else []
    expect saved.all(line => file.contains(line))
  })
}

test "a crash or a failing disk loses no earlier mark" {
  baby_folder().mark("Ann", true)
  simulate(() => sim.with_crashes(() => {
    baby_folder().mark("Bo", true) catch _ {}
  }))

  Disk.restart(Sim.below(9))
  expect opened() == ["Ann"] or opened() == ["Ann", "Bo"]
}

fn expect_mark_reads_back(name: Str) {
  garments = "bag,kind,count,maker,label,season\n\"{name.replace(`"`, `""`)}\",bib,1,Wren,3m,any"
  plan = plan_on("2027-02-20", lists.Sources { ..three_bags(), garments }) catch _ { return }
  bag = plan.bags[0].name
  baby_folder().mark(bag, true)
  expect baby_folder().read_opened(plan).keys() == [bag]
  baby_folder().mark(bag, false)
  expect baby_folder().read_opened(plan).is_empty() == (names.key(bag) != "bought")
}

test "any bag that can be listed can be marked, and unmarked unless it's Bought" (name: Text) {
  run_as_written()
  expect_mark_reads_back(name)
}

test "a bag with accents, or with a pasted byte-order mark, can be marked and unmarked" {
  expect_mark_reads_back(each("Zoë", "ZOE\u{308}", "\u{feff}Ann"))
}

test "Bought stays opened whatever opened.txt says" {
  expect_mark_reads_back(each("Bought", "BOUGHT"))
}

table Space  | typed: Str {
  plain      | " "
  double     | "  "
  tab        | "\t"
  no_break   | "\u{a0}"
  narrow     | "\u{202f}"
  full_width | "\u{3000}"
}

table Unseen       | typed: Str {
  nothing          | ""
  soft_hyphen      | "\u{ad}"
  zero_width_space | "\u{200b}"
  joiner           | "\u{200d}"
  left_to_right    | "\u{200e}"
  isolate          | "\u{2068}"
  emoji_style      | "\u{fe0f}"
  byte_order_mark  | "\u{feff}"
}

// A way to type or paste a name that leaves it the same name to a reader.
data Typing { space: Space, unseen: Unseen, at: u8, is_padded: Bool, is_upper: Bool }

fn Typing.of(self, name: Str) -> Text {
  var typed = if @is_padded { " {name} " } else { "{name}" }
  if @is_upper { typed = typed.upper_ascii() }
  typed.insert(@at % (typed.size + 1), @unseen.typed)
  typed.replace(" ", @space.typed)
}

fn Typing.row(self, names: Str) -> Text { names.split(',').map(name => @of(name)).join(",") }

test "names that look the same are the same, in every file" (one: Typing, other: Typing) {
  run_as_written()
  io.save("baby/sizes.csv", "{one.row("maker,label,from,to")}\n{one.row("Le Wren,3 m")},0,99")
  io.save("baby/seasons.csv", "{other.row("season,from,to")}\n{one.of("all year")},1,12")
  io.save("baby/wanted.csv", "kind,season,count\n{other.row("sun hat,all year")},3")
  garments = [one, other].map(typing => typing.row("Aunt Bea,sun hat,Le Wren,3 m,all year"))
  io.save("baby/garments.csv", "bag,kind,maker,label,season,count\n{garments.join("\n")}")
  io.save("baby/opened.txt", "Gran\n{other.of("Aunt Bea")}\n")

  plan = baby_folder().read_plan()
  expect plan.bags.size == 1 and plan.months[0].supplies.map(counts => counts.shortage) == [1]
  expect baby_folder().read_opened(plan).size == 1
  baby_folder().mark(plan.bags[0].name, false)
  expect io.read_text("baby/opened.txt") == "Gran\n"
}

table LetterI  | typed: Str {
  small        | "i"
  capital      | "I"
  dotless      | "ı"
  dotted       | "İ"
  dotted_apart | "I\u{307}"
  dotted_lower | "i\u{307}"  // what a program that isn't Turkish makes of İ
}

fn LetterI.spell(self, text: Str) -> Text { text.replace("i", @typed) }

test "İ, I, ı and i are one letter, in every name of every file" {
  run_as_written()
  (one, other) = (each(LetterI.all), each(LetterI.all))
  io.save("baby/sizes.csv", one.spell("maker,label,from,to\nMini,iki,0,99"))
  io.save("baby/seasons.csv", one.spell("season,from,to\nkiş,Jan,April"))
  io.save("baby/wanted.csv", one.spell("kind,count,season\niçlik,4,kiş"))
  garments = [one, other].map(letter => letter.spell("ipek,içlik,1,Mini,iki,kiş"))
  io.save("baby/garments.csv", "bag,kind,count,maker,label,season\n{garments.join("\n")}")
  io.save("baby/bought.csv", other.spell("kind,count,maker,label,season\niçlik,1,Mini,iki,kiş"))
  io.save("baby/opened.txt", other.spell("Gran\nipek\n"))

  plan = baby_folder().read_plan()
  bag = one.spell("ipek")
  expect plan.bags.map(listed => listed.name) == [bag, "Bought"]
  expect plan.kinds == [one.spell("içlik")] and plan.months[0].supplies[0].shortage == 1
  expect baby_folder().read_opened(plan).has(bag)
  baby_folder().mark(bag, false)
  expect io.read_text("baby/opened.txt") == "Gran\n"
}

fn tick(count: Count) {
  size = ListedSize { maker: "Wren", label: "3m", range: bodysuit(56, 62).range }
  baby_folder().tick("coat", Purchase { date: date("2027-03-02"), size, count }, "winter")
}

// The count of each row in bought.csv.
fn ticked() -> List<Int> {
  garments = baby_folder().read_plan().items.map(item => item.garment)
  garments.filter(one => one.bag == "Bought").map(one => Int(one.count))
}

test "the first tick makes bought.csv, each adds a row, and no other file changes" {
  var expected = copy Fs.files
  tick(2)
  tick(2)
  expected["baby/bought.csv"] =
    copy "kind,count,maker,label,season\ncoat,2,Wren,3m,winter\ncoat,2,Wren,3m,winter\n".bytes
  expect Fs.files == expected
}

test "nothing is ticked while any file has a mistake" {
  (file, text) = each(
    ("garments.csv", "bag,kind"),
    ("growth.csv", "date,length\n2026-01-01,50\n2026-12-31,75"),
    ("bought.csv", ""),
    ("bought.csv", "kind,count,maker,label,season\ncoat,0,Wren,3m,any"),
    ("bought.csv", "kind,count,maker,label,season\r"),
    ("opened.txt", "Ann\r"),
  )
  io.save("baby/{file}", text)
  before = copy Fs.files
  expect tick(1) fails Mistake { file: blamed, message, .. }
    and blamed == file
    and not message.contains("press r")
  expect Fs.files == before
}

test "nothing is ticked if its row would be a mistake in the lists as they now are" {
  (before, after) = each(("3m", "3 months"), ("winter", "cold"), ("oat,", "oats,"))
  for path in Fs.files.keys() { Fs.files[path] = Fs.files[path].replace(before, after) }
  files = copy Fs.files
  expect tick(1) fails Mistake { file: "bought.csv", line: none, message }
    and message.starts_with("the lists have changed, so press r (")
  expect Fs.files == files
}

test "a tick changes no list, nor opened.txt, however it's linked with bought.csv" {
  baby_folder().mark("Ann", true)
  (list, before) = link_with_each("bought.csv")
  expect tick(1) fails Mistake { file: "bought.csv", message, .. }
    and message == "it's linked with {list}, so remove the link"
  expect io.read_text("baby/{list}") == before
}

type Route = direct | dotted | chain | by_subfolder | by_linked_folder | both_to_a_third | circle

test "however opened.txt and bought.csv are linked, and whether or not there's a file, none is saved" {
  (one, other) = each(("opened.txt", "bought.csv"), ("bought.csv", "opened.txt"))
  route = each(Route.all)
  links: List<(Text, Text)> = match route {
    :direct => [(one, other)]
    :dotted => [(one, "./{other}")]
    :chain => [(one, "a"), ("a", "b"), ("b", other)]
    :by_subfolder => [(one, "old/a"), ("old/a", "../{other}")]
    :by_linked_folder => [("here", "."), (one, "here/{other}")]
    :both_to_a_third => [(one, "old/a"), (other, "old/a")]
    :circle => [(one, other), (other, one)]
  }

  io.make_folders("baby/old")
  for (name, to) in links { link(name, to) }
  if route != :circle and each(false, true) {
    end = if route is :both_to_a_third { "old/a" } else { other }
    io.Folder.open_to_edit("baby").save(end, "kind,count,maker,label,season\n")
  }

  before = copy Fs.files
  expect baby_folder().mark("Ann", each(true, false)) fails Mistake { message, .. }
    and message.ends_with("so remove the link")
  expect tick(1) fails Mistake { message, .. } and message.ends_with("so remove the link")
  expect Fs.files == before
}

test "a mark doesn't make a list that has gone missing, through a link" {
  list = each(Fs.files.keys()).trim_prefix("baby/")
  io.remove("baby/{list}")
  if each(true, false) { link("opened.txt", to: list) } else { link(list, to: "opened.txt") }
  before = copy Fs.files
  expect baby_folder().mark("Ann", true) fails Mistake { file: "opened.txt", .. }
  expect Fs.files == before
}

test "opened.txt and bought.csv may each link to a file of its own, which needn't be there yet" {
  io.make_folders("baby/old")
  link("opened.txt", to: "old/bought.csv")
  link("bought.csv", to: "ours.csv")
  baby_folder().mark("Ann", true)
  tick(2)
  expect opened() == ["Ann"] and ticked() == [2]
}

test "ticks that are made at the same time are all kept" {
  run_as_written()
  _ = tasks.map([1, 2, 3], count => tick(count))
  expect ticked().sorted() == [1, 2, 3]
}

test "of ticks made at once, each that succeeded is kept once, though the disk or the power fails" {
  var saved = List<Int>()
  simulate(() => {
    saved = tasks.map([1, 2, 3], count => {
      tick(count) catch _ { return 0 }
      count
    })
  })

  Disk.restart(Sim.below(9))
  kept = ticked()
  expect saved.all(count => count == 0 or kept.has(count)) and Set.of(kept).size == kept.size
}

test "a crash or a failing disk loses no earlier tick, and leaves bought.csv readable" {
  tick(1)
  simulate(() => sim.with_crashes(() => {
    tick(2) catch _ {}
  }))

  Disk.restart(Sim.below(9))
  kept = ticked()
  expect kept[0] == 1 and kept[1..].all(count => count == 2)
}
