// The styles that the screens share.
import extra/tui { Style }
import ./tavern { Listener }

pub const heading = Style { color: :yellow, bold: true }
pub const aside = Style { dim: true }
pub const alarm = Style { color: :red, bold: true }
pub const landlady = Style { color: :yellow }

pub table voice(listener: Listener) -> Style {
  :hob   => Style { color: :green }
  :meg   => Style { color: :cyan }
  :grimm => Style { color: :magenta }
}
