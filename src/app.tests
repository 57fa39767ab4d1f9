import io
import ./fixtures { baby_folder, disk_with, three_bags }
import ./model { Family }

with Fs, Disk, FileInfo, FileControl = disk_with(three_bags())

table Name | typed: Str | retyped: Str {
  ann      | "Ann"      | "ANN"
  bea      | "Aunt Bea" | "aunt\u{a0} bea"
  zoe      | "Zoë"      | "Zoe\u{308}\u{200b}"
}

type Month = Int where 1 <= it <= 10  // of 2027, as in the three bags' estimate

const month_names = ["Jan", "Feb", "Mar", "Apr", "May", "Jun", "Jul", "Aug", "Sep", "Oct"]

data Piece { bag: Name, kind: Name }

// The lists and the date, as they are at one load.
data Edition { pieces: List<Piece>, today: Month }

fn Edition.bags(self) -> List<Name> { Set.of(@pieces.map(piece => piece.bag)).keys() }

fn Edition.kinds(self) -> List<Name> { Set.of(@pieces.map(piece => piece.kind)).keys() }

fn Edition.save(self, spell: fn(Name) -> Text) -> Folder {
  rows = @pieces.map(piece => "{spell(piece.bag)},{spell(piece.kind)} hat,1,Wren,3m,any\n")
  io.save("baby/garments.csv", "bag,kind,count,maker,label,season\n{rows.join("")}")
  io.save("baby/wanted.csv", "kind,count,season")
  baby_folder("2027-{@today.zero_pad(2)}-07")
}

// A position in `names`, and the name that's there. An empty list has only position 0.
fn choose(names: [Name], choice: u8) -> (Size, Name?) {
  if names.is_empty() { return (0, none) }
  (choice % names.size, names[choice % names.size])
}

test "however the lists and the date change, a reload keeps each choice that's still there" (
  before: Edition,
  after: Edition,
  choices: (Month, u8, u8),
) {
  run_as_written()
  month = max(choices.0, before.today)
  (kind_at, kind) = choose(before.kinds(), choices.1)
  (bag_at, bag) = choose(before.bags(), choices.2)
  page = each(Page.all)
  loaded = App.load(before.save(name => "{name.typed}"))
  var app = App { ..loaded, page, month: month - before.today, kind: kind_at, bag: bag_at }

  app.folder = after.save(name => "{name.retyped}")
  app.reload()

  kind_now = after.kinds().find_where(name => name == kind)
  bag_now = after.bags().find_where(name => name == bag)
  expect app.page == page and app.month == max(month - after.today, 0)
  expect app.kind == (kind_now else 0) and app.bag == (bag_now else 0)

  gone = match page {
    :months if month < after.today => " {month_names[month - 1]} 2027 is gone."
    :kinds if kind is some(name) and kind_now is none => " {name.typed} hat is gone."
    :bags if bag is some(name) and bag_now is none => " {name.typed} is gone."
    else => ""
  }

  expect app.notice?.text() == "Reloaded.{gone}"
  if bag is some(name) and bag_now is not none {
    app.toggle_opened()
    expect app.folder.read_opened(loaded.plan).keys() == [name.typed]
  }
}

// Each tick goes through bought.csv, so this covers what's written there and how it's read back.
test "once every line is ticked, in any order, only days that no size fits are short" (
  family: Family,
  choices: [u8; 4],
) {
  run_as_written()
  model = family.model()
  Fs.files = disk_with(family.sources()).files
  var app = App.load(Folder { ..baby_folder(), fixed_date: model.today })
  listed = app.plan.shopping.sum(line => line.purchase?.count else 0)
  had = app.plan.items.sum(item => item.garment.count)

  var ticks = 0
  loop {
    lines = app.plan.shopping.filter(line => line.purchase is not none)
    if lines.is_empty() { break }
    line = lines[choices[ticks % 4] % lines.size]
    app.choose_line(app.plan.shopping.find(line) else panic("it's there"))
    app.tick()
    expect app.notice?.text() is some(notice) and notice.starts_with("Bought ")
    ticks += 1
    expect ticks <= listed
  }

  expect app.plan.items.sum(item => item.garment.count) == had + listed
  for day in app.plan.days {
    if not model.offers.any(offer => offer.fitting.has(day.date)) { continue }
    for want in app.plan.wants.filter(want => want.season.has(day.date.month)) {
      suiting =
        app.plan.items.filter(item => item.garment.kind == want.kind and item.garment.suits(day))
      expect suiting.sum(item => item.garment.count) >= want.count
    }
  }
}

test "on a failing disk, the notice never misleads about whether a tick was saved" {
  var app = App { ..App.load(baby_folder()), page: :shopping }
  simulate(() => app.tick())

  notice = app.notice?.text() else panic("a tick always says something")
  is_saved = (Fs.files.get("baby/bought.csv") else []).contains("bodysuit,1,Lune,3m,any")
  if notice.starts_with("Bought ") {
    expect is_saved
  } else {
    expect notice.starts_with("Not saved: ")
    expect not is_saved
      or notice.ends_with("It may have got through, so press r before you try again.")
  }
}

test "on a failing disk, nothing is saved after a tick that's shown as saved" {
  var app = App { ..App.load(baby_folder()), page: :shopping }
  simulate(() => app.tick())

  // That includes a tick whose reload failed, which leaves its own line selected.
  if app.notice?.text() is some(notice) and notice.starts_with("Bought ") {
    files = copy Fs.files
    app.tick()
    expect Fs.files == files
  }
}
