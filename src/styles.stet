// What each color means.
import extra/tui { Style }

pub const heading = Style { bold: true }
pub const muted = Style { dim: true }
pub const good = Style { color: :green }
pub const warning = Style { color: :yellow }  // It's awkward, or too long with a fallback.
pub const bad = Style { color: :red, bold: true }
