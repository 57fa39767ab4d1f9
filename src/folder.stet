// The folder that holds the parents' lists, and the record of which bags they've opened.
import io
import system
import time { Date }
import zone
import ./bags
import ./lists { Sources }
import ./names
import ./plan { Plan }
import ./sheet { Mistake }

const list_files = ["garments.csv", "sizes.csv", "growth.csv", "seasons.csv", "wanted.csv"]

// `fixed_date` stands in for today, if the parents gave one.
pub data Folder { path: Path, fixed_date: Date? }

pub fn Folder.read_plan(self) -> Plan {
  sources = Sources {
    garments: @read("garments.csv"),
    bought: @read_if_there("bought.csv"),
    sizes: @read("sizes.csv"),
    growth: @read("growth.csv"),
    seasons: @read("seasons.csv"),
    wanted: @read("wanted.csv"),
  }

  Plan.new(lists.parse(sources), @fixed_date else local_date())
}

fn Folder.read(self, file: Str) -> Text { sheet.decode(file, io.read("{@path}/{file}")) }

fn Folder.read_if_there(self, file: Str) -> Text? {
  @read(file) catch io.Error { reason: :missing, .. } { return none }
}

fn local_date() -> Date { zone.local(system.time_zone()).to_local(Clock.now()).date }

// The names of the plan's bags that opened.txt lists, one on each line. Bought is always opened.
pub fn Folder.read_opened(self, plan: Plan) -> Set<Text> {
  text = @read_if_there("opened.txt") else ""
  var keys = Set.of(sheet.plain_lines("opened.txt", text).map(name => names.key(name)))
  _ = keys.add(names.key(bags.bought))
  Set.of(plan.bags.map(bag => copy bag.name).filter(name => keys.has(names.key(name))))
}

// Changes just this bag's line, since the other parent may be marking bags too.
pub fn Folder.mark(self, bag: Str, is_opened: Bool) {
  claim never uses files except [files.read, io.update]
  claim before io.update(path, _, _, _) { path == @opened_file() }

  // A write follows links, and the limits only see the name that it starts from.
  for list in list_files {
    if io.is_same_file(@opened_file(), "{@path}/{list}") {
      fail Mistake { file: "opened.txt", message: "it's linked with {list}, so remove the link" }
    }
  }

  io.update(@opened_file(), had => {
    text = sheet.decode("opened.txt", had else [])
    var kept = ""
    for name in sheet.plain_lines("opened.txt", text) {
      if names.key(name) != names.key(bag) { kept += "{name}\n" }
    }

    if is_opened { kept += "{bag}\n" }
    kept.into_bytes()
  })
}

fn Folder.opened_file(self) -> Path { "{@path}/opened.txt" }
