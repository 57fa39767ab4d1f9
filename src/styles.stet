// The screen's colors. None of them carries a meaning that the text doesn't.
import extra/tui { Style }
import ./supply { Supply }

pub const heading = Style { bold: true }
pub const muted = Style { dim: true }
pub const next = Style { color: :green, bold: true }
pub const current_page = Style { color: :cyan, bold: true, underline: true }
pub const good = Style { color: :green }
pub const caution = Style { color: :yellow }
pub const short = Style { color: :red, bold: true }

pub fn of_supply(supply: Supply) -> Style {
  if supply.shortage > 0 { return short }
  if supply.lean_day is none { good } else { caution }
}
