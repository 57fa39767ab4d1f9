// How a month's page fits its counts on the screen. view.tests has what the pages say.
import ./fixtures { baby_folder, disk_with, example, plan_on }
import ./lists { Sources }
import ./view

with Fs, Disk, FileInfo, FileControl = disk_with(example())

// The lines of January's page.
fn january(sources: Sources, columns: Int = 80, rows: Int = 24) -> List<Text> {
  plan = Frozen.of(plan_on("2027-01-07", sources))
  var app = App { folder: baby_folder(), plan, page: :months }
  var session = ui.Session.new((columns, rows))
  frame = session.render((edit provider) => with ui.View = edit provider { view.show(edit app) })
  frame.text().lines().map(line => "{line}")
}

// What's inside the page's first panel, and whether its lower border has a ….
data Panel { lines: List<Text>, has_more: Bool }

fn Panel.of(screen: [Text]) -> Panel {
  top = screen.find_where(line => line.starts_with("╭")) else panic("there's no panel")
  bottom = screen.find_where(line => line.starts_with("╰")) else panic("it has no end")
  lines = screen[top + 1..bottom].map(line => "{line.trim_prefix("│").trim_suffix("│")}")
  Panel { lines, has_more: screen[bottom].contains("…") }
}

// The text of each column, read downward. Columns are at least two spaces apart.
fn Panel.columns(self) -> List<Text> {
  var by_start = Map<Int, Text>()
  for line in @lines {
    var at = 0
    for cell in line.split_text("  ") {
      start = at + cell.size - cell.trim_start().size
      if not cell.is_blank() { by_start.get_or_insert(start, "").add("{cell.trim()} ") }
      at += unicode.display_width(cell) + 2
    }
  }

  by_start.values()
}

test "a kind that takes two lines keeps its shortage and its warning in a full panel" {
  others = ["socks", "bib", "mittens", "jacket", "tights", "vest"]
  var sources = example()
  sources.garments += "Priya,short-sleeved bodysuit,2,Little Wren,newborn,any,"
  sources.wanted += "short-sleeved bodysuit,12,any\n"
    + others.map(kind => "{kind},1,any\n").join("")

  panel = Panel.of(january(sources))
  expect panel.columns()[0].starts_with("short-sleeved bodysuit 2/12, need 10 (0 on 24 Jan) ")
  shown = panel.columns().join("")
  expect shown.contains("cardigan 1/2, need 1 (0 on 7 Jan) ")
  expect others.all(kind => shown.contains("{kind} 0/1, need 1 "))
  expect shown.count("/") == 12 and panel.has_more
}
