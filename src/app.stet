// What's loaded, and where the parents are in it.
import io
import ./bags { Opening }
import ./folder { Folder }
import ./names
import ./notice { Notice, Reload }
import ./plan { Plan }
import ./shopping
import ./words

pub table Page | key: Char | title: Str {
  plan         | 'n'       | "Next"
  months       | 'm'       | "Months"
  kinds        | 'k'       | "Kinds"
  bags         | 'b'       | "Bags"
  shopping     | 's'       | "Shopping"
}

pub data App {
  folder: Folder,
  plan: Frozen<Plan>,  // shared, since the App is copied for each key
  opened: Set<Text> = Set(),
  page: Page = :plan,
  month: Size = 0,
  kind: Size = 0,
  bag: Size = 0,
  row: Size = 0,                  // the selected garment or line on this page
  notice: Notice? = none,         // shown until the next key
  has_just_ticked: Bool = false,  // so the selected line isn't one that the parents chose
  prints_on_exit: Bool = false,
}

pub fn App.load(folder: Folder) -> App {
  plan = folder.read_plan()
  App { folder, opened: folder.read_opened(plan), plan: Frozen.of(plan) }
}

pub fn App.next_opening(self) -> Opening? { @plan.next_opening(@opened) }

// The page of bags starts at the one to open next.
pub fn App.go_to(edit self, page: Page) {
  if page == @page { return }
  (@page, @row) = (page, 0)
  if page is :bags and @next_opening() is some(next) { @bag = next.bag }
}

// Marks the chosen bag as opened, or as not. The screen changes only once that's saved.
pub fn App.toggle_opened(edit self) {
  claim before Folder.mark(_, marked, _) { marked == (old self).plan.bags[old @bag].name }
  claim before Folder.mark(_, marked, _) { not bags.is_bought(marked) }

  name = @plan.bags[@bag].name
  if bags.is_bought(name) {
    @notice = :always_opened(name)
    return
  }

  is_opened = not @opened.has(name)
  @folder.mark(name, is_opened) catch e {
    @notice = :not_saved("{e}")
    return
  }

  if is_opened { _ = @opened.add(name) } else { _ = @opened.swap_remove(name) }
}

// Selects a line of the shopping list, which can then be ticked.
pub fn App.choose_line(edit self, row: Size) {
  @row = row
  @allow_tick()
}

// Only a saved tick sets `has_just_ticked`, and only this clears it.
pub fn App.allow_tick(edit self) {
  @has_just_ticked = false
  if @notice == :already_ticked { @notice = none }
}

// Saves the selected line of the shopping list as bought, and reloads.
pub fn App.tick(edit self) {
  claim Folder.tick.calls.size <= 1
  claim before Folder.tick(_, kind, saved, _) {
    (old self).plan.shopping.get(old @row) is some(selected)
      and selected.kind == kind
      and selected.purchase == saved
  }

  // The plan stays as it is unless the tick has been saved.
  claim before App.load_again(_) { Folder.tick returned _ }

  // Of ticks in a row, none follows one that was saved. One that wasn't can be tried again.
  claim if old @has_just_ticked { Folder.tick never called }
  claim @has_just_ticked == (old @has_just_ticked or Folder.tick returned _)

  if @has_just_ticked {
    @notice = :already_ticked
    return
  }

  line = @plan.shopping.get(@row) else return
  purchase = line.purchase else {
    @notice = :no_size
    return
  }

  @folder.tick(line.kind, purchase, shopping.season_name(line.kind, @plan.wants)) catch e {
    // A disk can fail once the row is in the file. Taking it out again could lose the other
    // parent's tick of the same line.
    is_in_doubt = e is io.Error { reason: :other, .. }
    @notice = if is_in_doubt { :maybe_saved("{e}") } else { :not_saved("{e}") }
    return
  }

  @has_just_ticked = true
  reload = @load_again()
  @notice = :bought(line.kind, purchase, reload)
}

pub fn App.reload(edit self) {
  claim @keeps_the_bag_of(old self)

  @notice = :reload(@load_again())
}

// So long as the chosen bag is still listed, it's still the one that would be marked.
spec fn App.keeps_the_bag_of(self, earlier: App) -> Bool {
  chosen = earlier.plan.bags.get(earlier.bag) else return true
  not @plan.bags.any(bag => names.key(bag.name) == names.key(chosen.name))
    or @bag < @plan.bags.size and names.key(@plan.bags[@bag].name) == names.key(chosen.name)
}

// Reads the lists and the date again. If a list has a mistake, the plan stays as it was.
fn App.load_again(edit self) -> Reload {
  claim @keeps_the_bag_of(old self)

  fresh = App.load(@folder) catch e { return :refused("{e}") }
  gone = if @find_again(@page, fresh.plan) is none { @chosen(@page) } else { none }

  // A choice that's gone falls back to the first.
  self = App {
    ..self,
    plan: fresh.plan,
    opened: fresh.opened,
    month: @find_again(:months, fresh.plan) else 0,
    kind: @find_again(:kinds, fresh.plan) else 0,
    bag: @find_again(:bags, fresh.plan) else 0,
    row: 0,
  }

  :done(gone)
}

// The name of what's chosen on a page, if it has anything to choose from.
fn App.chosen(self, page: Page) -> Text? {
  match page {
    :plan | :shopping => none
    :months => words.month_and_year(@plan.months[@month].month.name())
    :kinds => @plan.kinds.get(@kind)
    :bags => @plan.bags.get(@bag)?.name
  }
}

// Where a newer plan has what's chosen on a page.
fn App.find_again(self, page: Page, newer: Plan) -> Size? {
  name = try @chosen(page)
  key = names.key(name)
  match page {
    :plan | :shopping => none
    :months => newer.months.find_where(one => words.month_and_year(one.month.name()) == name)
    :kinds => newer.kinds.find_where(kind => names.key(kind) == key)
    :bags => newer.bags.find_where(bag => names.key(bag.name) == key)
  }
}
