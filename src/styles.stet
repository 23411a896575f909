// The styles that the screens share.
import extra/tui { Style }

pub const heading = Style { color: :yellow, bold: true }
pub const aside = Style { dim: true }
pub const alarm = Style { color: :red, bold: true }
