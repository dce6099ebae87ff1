// The colors and emphasis that the screens share.
import extra/tui { Style }
import ./bursts { Burst }

pub const plain = Style {}
pub const strong = Style { bold: true }
pub const muted = Style { dim: true }
pub const safe = Style { color: :green, bold: true }
pub const caution = Style { color: :yellow, bold: true }
pub const alarm = Style { color: :red, bold: true }
pub const red_card = Style { color: :red, bold: true, reverse: true }
pub const walker = Style { color: :cyan, bold: true }

pub fn of_burst(burst: Burst) -> Style {
  if burst.is_warned { alarm } else { caution }
}
