// What a terminal sends for each key. Tests write Enter as "\r" and Tab as "\t".

pub const up = "\x1b[A"
pub const down = "\x1b[B"
pub const right = "\x1b[C"
pub const left = "\x1b[D"
pub const home = "\x1b[H"
pub const end = "\x1b[F"
pub const page_up = "\x1b[5~"
pub const page_down = "\x1b[6~"
pub const shift_tab = "\x1b[Z"
pub const escape = "\x1b"
pub const backspace = "\x7f"
pub const delete = "\x1b[3~"

pub const ctrl_c = "\x03"  // interrupts
pub const ctrl_f = "\x06"  // keeps a try in the box, and adds a form on Words
pub const ctrl_g = "\x07"  // asks for more help
pub const ctrl_h = "\x08"  // is Backspace on some terminals
pub const ctrl_q = "\x11"  // quits
pub const ctrl_r = "\x12"  // removes a form
pub const ctrl_t = "\x14"  // shows or hides a page's answers
pub const ctrl_u = "\x15"  // clears a field
pub const ctrl_x = "\x18"  // removes a word
pub const ctrl_z = "\x1a"  // suspends

pub fn pasted(text: Str) -> Text { "\x1b[200~{text}\x1b[201~" }

// A wrong answer stays in the box, so she erases it after Enter.
pub fn wrong(answer: Str) -> Text { "{answer}\r{backspace.repeat(answer.char_count())}" }
