// The styles that the screens share.
import extra/tui { Style }
import ./tavern { Teller }

pub const heading = Style { color: :yellow, bold: true }
pub const aside = Style { dim: true }
pub const alarm = Style { color: :red, bold: true }
pub const landlady = Style { color: :yellow }

pub table voice(teller: Teller) -> Style {
  :miller   => Style { color: :green }
  :shepherd => Style { color: :cyan }
  :sexton   => Style { color: :magenta }
}
