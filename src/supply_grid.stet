// The panel on a month's page that has each wanted kind's counts. Its text is laid out here, since
// the widgets would cut a number to make it fit.
import extra/term_ui as ui
import extra/tui { Run, Style }
import ./styles
import ./supply { Supply }
import ./words

const column_width = 36
const column_gap = 2

// What a panel takes for itself: a border all round, and padding at each side.
const border = 1
const padding = 1
const frame_width = 2 * (border + padding)
const frame_height = 2 * border

// One kind's name and counts, wrapped at `width`.
data Cell { lines: List<Text>, width: Size, style: Style }

// `has_more` is true if any kind is left out or cut.
data Layout { rows: List<List<Cell>>, has_more: Bool }

// The panel has room for one line, however small `max_height` is.
pub fn show(title: Str, supplies: [Supply], width: Size, max_height: Int) {
  inner_width = max(width - frame_width, 1)
  inner_height = max(max_height - frame_height, 1)

  // Allowing each column a frame of its own leaves enough for the gaps.
  columns = max(width / (column_width + frame_width), 1)
  ui.panel(title, height: :at_most(inner_height + frame_height), padding: (padding, 0), () => {
    if supplies.is_empty() {
      return ui.text("Nothing is wanted this month.", style: styles.muted)
    }

    layout = lay_out(supplies, columns, inner_width, inner_height)
    for cells in layout.rows { draw_row(cells) }
    if layout.has_more { end_in_ellipsis(inner_height) }
  })
}

// The worst shortages come first, since it's the last kinds that are left out.
fn lay_out(supplies: [Supply], columns: Size, width: Size, height: Size) -> Layout {
  ordered = supplies.sorted_by(supply => (-supply.shortage, supply.lean_day is none))
  layout = in_columns(ordered, columns, min(column_width, width), height)
  if layout.rows.is_empty() { first_alone(ordered, width, height) } else { layout }
}

// Stops at the first kind that can't be shown whole.
fn in_columns(supplies: [Supply], columns: Size, cell_width: Size, height: Size) -> Layout {
  var rows = List<List<Cell>>(), room = height
  for chunk in supplies.chunks(columns) {
    var cells = chunk.map(supply => Cell.new(supply, cell_width))
    whole = cells.find_where(cell => not cell.fits(room)) else cells.size
    cells.truncate(whole)
    room -= row_height(cells)
    if whole > 0 { rows.push(cells) }
    if whole < chunk.size { return Layout { rows, has_more: true } }
  }

  Layout { rows, has_more: false }
}

// The first kind gets the whole panel, and if that isn't enough, it's cut between two lines.
fn first_alone(supplies: [Supply], width: Size, height: Size) -> Layout {
  var cell = Cell.new(supplies[0], width)
  has_more = supplies.size > 1 or not cell.fits(height)
  cell.lines.truncate(cell.lines_that_fit(height))
  Layout { rows: [[cell]], has_more }
}

// A number is never split, even if that makes its line too wide.
fn Cell.new(supply: Supply, width: Size) -> Cell {
  var lines =
    tui.wrap([Run { text: supply.kind }], width).map(runs => runs.map(run => run.text).join(""))
  for word in words.counts(supply).words() {
    longer = "{lines[lines.size - 1]} {word}"
    if tui.display_width(longer) <= width {
      lines[lines.size - 1] = longer
    } else {
      lines.push(word)
    }
  }

  Cell { lines: lines.map(line => "{line.trim_end()}"), width, style: styles.of_supply(supply) }
}

fn Cell.lines_that_fit(self, height: Size) -> Size {
  min(@lines.find_where(line => tui.display_width(line) > @width) else @lines.size, height)
}

fn Cell.fits(self, height: Size) -> Bool { @lines_that_fit(height) == @lines.size }

fn row_height(cells: [Cell]) -> Size { cells.map(cell => cell.lines.size).max() else 0 }

// The row's height is fixed, so that a full panel doesn't squeeze it.
fn draw_row(cells: [Cell]) {
  ui.row(height: :fixed(row_height(cells)), gap: column_gap, () => {
    for cell in cells {
      ui.text(cell.lines.join("\n"), style: cell.style, width: :fixed(cell.width))
    }
  })
}

// A panel can't be asked for its …, which it shows only once a child is wholly out of sight. One
// tall blank would just be cut short, so this adds more blank lines than the panel can hold.
fn end_in_ellipsis(inner_height: Size) {
  for _ in 0..=inner_height { ui.label(" ") }
}
