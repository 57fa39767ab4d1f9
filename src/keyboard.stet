// The program's keys. package.stet lets no other module ask whether a key was pressed, so a new one
// has to be added here, where `is_used` will see it.
import extra/term_ui as ui
import extra/tui { Key }
import ./app { Page }

pub table Command | key: Key {
  previous        | :left
  next            | :right
  mark            | :char('o')
  tick            | :char('x')
  reload          | :char('r')
  print           | :char('p')
  quit            | :char('q')
}

// term_ui's lists and tables handle these by themselves.
const list_keys: List<Key> = [:up, :down, :home, :end, :page_up, :page_down]

pub fn is_pressed(command: Command) -> Bool { ui.is_pressed(command.key) }

pub fn asks_for(page: Page) -> Bool { ui.is_pressed(:char(page.key)) }

// Whether this key does something on any page.
pub fn is_used(key: Key) -> Bool {
  Command.all.any(command => key == command.key)
    or Page.all.any(page => key == :char(page.key))
    or list_keys.has(key)
}
