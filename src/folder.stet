// The folder that holds the parents' lists.
import io
import system
import time { Date }
import zone
import ./lists { Sources }
import ./plan { Plan }

// `fixed_date` stands in for today, if the parents gave one.
pub data Folder { path: Path, fixed_date: Date? }

pub fn Folder.read_plan(self) -> Plan {
  sources = Sources {
    garments: io.read_text("{@path}/garments.csv"),
    sizes: io.read_text("{@path}/sizes.csv"),
    growth: io.read_text("{@path}/growth.csv"),
    seasons: io.read_text("{@path}/seasons.csv"),
    wanted: io.read_text("{@path}/wanted.csv"),
  }

  Plan.new(lists.parse(sources), @fixed_date else local_date())
}

fn local_date() -> Date { zone.local(system.time_zone()).to_local(Clock.now()).date }
