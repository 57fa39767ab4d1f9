// What the last line of the screen says about a mark, a tick or a reload.
import ./shopping { Purchase }
import ./words

// How a reload went. `gone` is the page's month, kind or bag, if the lists no longer have it.
pub type Reload = done(gone: Text?) | refused(reason: Text)

pub type Notice =
  | reload(Reload)
  | bought(kind: Text, Purchase, Reload)
  | already_ticked
  | no_size
  | always_opened(bag: Text)
  | not_saved(reason: Text)
  | maybe_saved(reason: Text)

pub fn Notice.text(self) -> Text {
  match self {
    :reload(reload) => reload.text()
    :bought(kind, purchase, reload) => "Bought {words.purchase(kind, purchase)}. {reload.text()}"
    :already_ticked => "Already ticked. Choose the next line with ↑ or ↓."
    :no_size => "Add a size to sizes.csv that fits these days, and then press r."
    :always_opened(bag) => "{bag} is always opened."
    :not_saved(reason) => "Not saved: {reason}"
    :maybe_saved(reason) =>
      "Not saved: {reason}. It may have got through, so press r before you try again."
  }
}

fn Reload.text(self) -> Text {
  match self {
    :done(none) => "Reloaded."
    :done(some(gone)) => "Reloaded. {gone} is gone."
    :refused(reason) => "Not reloaded: {reason}"
  }
}
