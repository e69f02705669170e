// The colors that all the screens share.
import extra/tui { Style }

pub const plain = Style {}
pub const quiet = Style { dim: true }
pub const open_gap = Style { color: :yellow }
pub const problem = Style { color: :red, bold: true }
pub const chosen_gap = Style { color: :yellow, bold: true, underline: true }
pub const answer = Style { color: :green }
pub const current_tab = Style { reverse: true, bold: true }
