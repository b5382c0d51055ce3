// What a terminal sends for each key.

pub const tab = "\t"
pub const shift_tab = "\x1b[Z"
pub const enter = "\r"
pub const escape = "\x1b"
pub const backspace = "\x7f"
pub const delete = "\x1b[3~"

pub const up = "\x1b[A"
pub const down = "\x1b[B"
pub const right = "\x1b[C"
pub const left = "\x1b[D"
pub const alt_up = "\x1b[1;3A"
pub const alt_down = "\x1b[1;3B"
pub const ctrl_left = "\x1b[1;5D"
pub const home = "\x1b[H"
pub const end = "\x1b[F"
pub const page_up = "\x1b[5~"
pub const page_down = "\x1b[6~"

pub const ctrl_c = ctrl('c')
pub const ctrl_j = ctrl('j')
pub const ctrl_q = ctrl('q')
pub const ctrl_r = ctrl('r')
pub const ctrl_t = ctrl('t')
pub const ctrl_u = ctrl('u')  // It deletes back to the start of the line.
pub const ctrl_x = ctrl('x')
pub const ctrl_underscore = ctrl('_')  // It undoes an edit.

pub fn ctrl(letter: u8) -> Text { "{Char(letter & 0x1f)}" }

pub fn alt(key: Str) -> Text { escape + key }

pub fn paste(text: Str) -> Text { "\x1b[200~{text}\x1b[201~" }

// Columns and rows count from 1.
pub fn click(column: Int, row: Int) -> Text { "\x1b[<0;{column};{row}M\x1b[<0;{column};{row}m" }

pub fn wheel_down(column: Int, row: Int) -> Text { "\x1b[<65;{column};{row}M" }
