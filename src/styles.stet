// The screen's colors. None of them carries a meaning that the text doesn't.
import extra/tui { Style }

pub const heading = Style { bold: true }
pub const muted = Style { dim: true }
pub const next = Style { color: :green, bold: true }
