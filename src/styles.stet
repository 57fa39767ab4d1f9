// The screen's colors. None of them carries a meaning that the text doesn't.
import extra/tui { Style }

pub const heading = Style { bold: true }
pub const muted = Style { dim: true }
pub const next = Style { color: :green, bold: true }
pub const current_page = Style { color: :cyan, bold: true, underline: true }
pub const good = Style { color: :green }
pub const caution = Style { color: :yellow }
pub const short = Style { color: :red, bold: true }
