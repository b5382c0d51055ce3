// What each color means.
import extra/tui { Style }

pub const heading = Style { bold: true }
pub const muted = Style { dim: true }
pub const good = Style { color: :green }
pub const warning = Style { color: :yellow }  // Something is too long, but a fallback fits.
pub const bad = Style { color: :red, bold: true }
