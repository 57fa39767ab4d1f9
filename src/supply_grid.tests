// How a month's page fits its counts on the screen.
import system { FakeDisk }
import unicode
import ./fixtures { example }
import ./garment { Count }
import ./lists { Sources }
import ./screen { Screen }

with Fs, Disk, FileInfo, FileControl = FakeDisk.new()

// What's inside the page's first panel, and whether its lower border has a ….
data Panel { lines: List<Text>, has_more: Bool }

fn Panel.of(screen: [Str]) -> Panel {
  top = screen.find_where(line => line.starts_with("╭")) else panic("there's no panel")
  bottom = screen.find_where(line => line.starts_with("╰")) else panic("it has no end")
  lines = screen[top + 1..bottom].map(line => "{line.trim_prefix("│").trim_suffix("│")}")

  // One in place of the corner is the screen's own, when there's no room for the garments.
  Panel { lines, has_more: screen[bottom].trim_suffix("…").contains("…") }
}

fn Panel.in_january(sources: Sources, columns: Int = 80, rows: Int = 24) -> Panel {
  var screen = Screen(sources, size: (columns, rows))
  screen.app.go_to(:months)
  Panel.of(screen.frame().text().lines())
}

// The text of each column, read downward. Columns are at least two spaces apart.
fn Panel.columns(self) -> List<Text> {
  var by_start = Map<Int, Text>()
  for line in @lines {
    var at = 0
    for cell in line.split_text("  ") {
      start = at + cell.size - cell.trim_start().size
      if not cell.is_blank() { by_start.get_or_insert(start, "").add("{cell.trim()} ") }
      at += unicode.display_width(cell) + 2
    }
  }

  by_start.values()
}

test "a kind that takes two lines keeps its shortage and its warning in a full panel" {
  others = ["socks", "bib", "mittens", "jacket", "tights", "vest"]
  var sources = example()
  sources.garments += "Priya,short-sleeved bodysuit,2,Little Wren,newborn,any,"
  sources.wanted += "short-sleeved bodysuit,12,any\n"
    + others.map(kind => "{kind},1,any\n").join("")

  panel = Panel.in_january(sources)
  expect panel.columns()[0].starts_with("short-sleeved bodysuit 2/12, need 10 (0 on 24 Jan) ")
  shown = panel.columns().join("")
  expect shown.contains("cardigan 1/2, need 1 (0 on 7 Jan) ")
  expect others.all(kind => shown.contains("{kind} 0/1, need 1 "))
  expect shown.count("/") == 12 and panel.has_more
}

type Words = Int where 0 <= it <= 12
type Letters = Int where 1 <= it <= 50

// A wanted kind. Those that we have are outgrown on 24 January, unless they last.
data Stock {
  words: Words = 0,
  letters: Letters = 1,
  is_wide: Bool = false,
  have: supply.WantedCount = 0,
  wanted: Count = 1,
  lasts: Bool = true,
}

fn Stock.name(self, position: Size) -> Text {
  word = (if @is_wide { "服" } else { "m" }).repeat(@letters)
  "{Char(u8(65 + position))}" + " {word}".repeat(@words)
}

fn Stock.is_warned_of(self) -> Bool { @have > 0 and not @lasts }

fn lists_of(stocks: [Stock]) -> Sources {
  var sources = Sources { ..fixtures.no_bags(), growth: example().growth }
  for position, stock in stocks {
    size = if stock.lasts { "Lune,3m" } else { "Wren,newborn" }
    sources.wanted += "\n{stock.name(position)},{stock.wanted},any"
    if stock.have > 0 {
      sources.garments += "\nJo,{stock.name(position)},{stock.have},{size},any"
    }
  }

  sources
}

// All that there is to say of each kind, worst first.
fn in_full(stocks: [Stock]) -> List<Text> {
  var ranked = List<(Int, Bool, Text)>()
  for position, stock in stocks {
    short = max(stock.wanted - stock.have, 0)
    var text = "{stock.name(position)} {stock.have}/{stock.wanted}"
    if short > 0 { text += ", need {short}" }
    if stock.is_warned_of() { text += " (0 on 24 Jan)" }
    ranked.push((-short, not stock.is_warned_of(), text))
  }

  ranked.sorted().map(one => copy one.2)
}

fn unspaced(text: Str) -> Text { text.replace(" ", "") }

fn expect_whole_or_left_out(stocks: [Stock], columns: Int, rows: Int) {
  panel = Panel.in_january(lists_of(stocks), columns, rows)
  kinds = in_full(stocks)
  for word in panel.lines.join(" ").words() {
    if word.bytes.any(byte => byte.is_digit()) { expect kinds.any(kind => kind.words().has(word)) }
  }

  shown = panel.columns().map(column => unspaced(column))
  whole = kinds.filter(kind => shown.any(column => column.contains(unspaced(kind))))
  expect whole == kinds[..whole.size] and panel.has_more == (whole.size < kinds.size)
  if whole.is_empty() {
    // The worst kind may be cut, once it has had the whole panel to itself.
    expect shown.size == 1 and unspaced(kinds[0]).starts_with(shown[0])
    expect panel.lines.all(line => not line.is_blank()) or columns < "│ 9999/9999, │".char_count()
  } else {
    expect shown.join("").size == unspaced(whole.join("")).size
    initials = panel.lines.join(" ").words().filter(word => word.size == 1 and word[0] is 'A'..='Z')
    expect initials.join("") == whole.map(kind => "{kind[..1]}").join("")
  }
}

type Stocks = List<Stock> where 1 <= it.size <= 26

// On a smaller screen than these, the panel has no inside.
type Columns = Int where 6 <= it <= 200
type Rows = Int where 7 <= it <= 50

test "at any size, the worst kinds are shown whole, and … stands for the rest" (
  stocks: Stocks,
  columns: Columns,
  rows: Rows,
) {
  expect_whole_or_left_out(stocks, columns, rows)
  expect_whole_or_left_out(stocks, 80, 24)
}

test "a kind of two lines is shown whole or left out, wherever it comes in a full panel" {
  var stocks = List.filled_by(each(13, 14, 15), position => Stock { wanted: 30 - position })
  stocks[each(0..stocks.size)].words = 12
  expect_whole_or_left_out(stocks, 80, 24)
}

test "the largest counts are shown whole or left out, wherever a line ends among them" {
  stock = Stock { words: 3, have: 1234, wanted: 9999, lasts: false }
  expect_whole_or_left_out([stock, stock], each(6..=45), each(14, 19, 40))
}

test "there's room for 14 kinds of a line each" {
  count = each(14, 15)
  panel = Panel.in_january(lists_of(List.filled(count, Stock {})))
  expect panel.columns().join("").count("need 1") == 14 and panel.has_more == (count > 14)
}

test "a kind that's too long for one column isn't cut if the panel's width is enough" {
  stocks = [Stock { words: 12, letters: 30, wanted: 10 }]
  expect Panel.in_january(lists_of(stocks)).columns() == ["{in_full(stocks)[0]} "]
}
