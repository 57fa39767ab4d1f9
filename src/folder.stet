// The folder that holds the parents' lists, and the records of what they've opened and bought.
part links

import file_details
import io
import system
import time { Date }
import zone
import ./bags
import ./folder_files { File }
import ./lists { Sources }
import ./lists/bought_csv
import ./names
import ./plan { Plan }
import ./shopping { Purchase }

// `fixed_date` stands in for today, if the parents gave one.
pub data Folder { path: Path, fixed_date: Date? }

pub fn Folder.read_plan(self) -> Plan { @plan_from(@read_sources()) }

fn Folder.read_sources(self) -> Sources {
  Sources {
    garments: @read(:garments),
    bought: @read_if_there(:bought),
    sizes: @read(:sizes),
    growth: @read(:growth),
    seasons: @read(:seasons),
    wanted: @read(:wanted),
  }
}

fn Folder.plan_from(self, sources: Sources) -> Plan {
  Plan.new(lists.parse(sources), @fixed_date else local_date())
}

fn Folder.read(self, file: File) -> Text { file.decode(io.read(file.path_to_read(@path))) }

fn Folder.read_if_there(self, file: File) -> Text? {
  @read(file) catch io.Error { reason: :missing, .. } { return none }
}

fn local_date() -> Date { zone.local(system.time_zone()).to_local(Clock.now()).date }

// The names of the plan's bags that opened.txt lists, one on each line. Bought is always opened.
pub fn Folder.read_opened(self, plan: Plan) -> Set<Text> {
  claim if succeeds {
    every bag in plan.bags {
      if bags.is_bought(bag.name) { result.has(bag.name) }
    }
  }

  text = @read_if_there(:opened) else ""
  var keys = Set.of(File.opened.lines(text).map(name => names.key(name)))
  _ = keys.add(names.key(bags.bought))
  Set.of(plan.bags.map(bag => copy bag.name).filter(name => keys.has(names.key(name))))
}

// Changes just this bag's line, since the other parent may be marking bags too.
pub fn Folder.mark(self, bag: Str, is_opened: Bool) {
  claim never uses files except [files.read, io.update]
  claim before io.update(path, _, _, _) { path == folder_files.path_to_save_opened(@path) }

  @refuse_links(:opened)
  io.update(folder_files.path_to_save_opened(@path), had => {
    text = File.opened.decode(had else [])
    var kept = ""
    for name in File.opened.lines(text) {
      if names.key(name) != names.key(bag) { kept += "{name}\n" }
    }

    if is_opened { kept += "{bag}\n" }
    kept.into_bytes()
  })
}

// Adds a row to bought.csv as it is now, since the other parent may be ticking too. Nothing is
// saved unless the folder can be loaded, both before that and after it.
pub fn Folder.tick(self, kind: Str, purchase: Purchase, season_name: Str) {
  claim never uses files except [files.read, io.update]
  claim before io.update(path, _, _, _) { path == folder_files.path_to_save_bought(@path) }

  @refuse_links(:bought)
  io.update(folder_files.path_to_save_bought(@path), had => {
    var sources = @read_sources()
    sources.bought = had.map(bytes => File.bought.decode(bytes))
    _ = @read_opened(@plan_from(sources))

    text = bought_csv.with_purchase(sources.bought, kind, purchase, season_name)
    _ = lists.parse(Sources { ..sources, bought: text }) catch mistake {
      fail File.bought.mistake("the lists have changed, so press r ({mistake.message})")
    }

    text.into_bytes()
  })
}
