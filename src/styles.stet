// The styles that several parts of the screen share.
import extra/tui { Style }

pub const faint = Style { dim: true }
