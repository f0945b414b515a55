// What a terminal sends for each key that the tests press. Tab is "\t", and Enter is "\r".
pub const up = "\x1b[A"
pub const down = "\x1b[B"
pub const left = "\x1b[D"
pub const home_key = "\x1b[H"
pub const end_key = "\x1b[F"
pub const page_up = "\x1b[5~"
pub const page_down = "\x1b[6~"
pub const insert = "\x1b[2~"
pub const delete = "\x1b[3~"
pub const escape = "\x1b"
pub const f1 = "\x1bOP"

pub const ctrl_a = "\x01"  // go to the line's start
pub const ctrl_c = "\x03"  // interrupt
pub const ctrl_e = "\x05"  // go to the line's end
pub const ctrl_f = "\x06"  // list the forms
pub const ctrl_k = "\x0b"  // cut to the line's end
pub const ctrl_l = "\x0c"  // draw the screen again
pub const ctrl_n = "\x0e"  // go down
pub const ctrl_p = "\x10"  // go up
pub const ctrl_q = "\x11"  // quit
pub const ctrl_r = "\x12"  // redo
pub const ctrl_s = "\x13"  // save
pub const ctrl_u = "\x15"  // cut to the line's start, which clears a field
pub const ctrl_w = "\x17"  // cut back to a space
pub const ctrl_x = "\x18"  // forget a correction
pub const ctrl_y = "\x19"  // put the cut back
pub const ctrl_z = "\x1a"  // undo

// The keys that lead from the poem to each screen, including the poem itself.
pub const to_each_screen: List<Text> = ["", "\t", ctrl_f, "{ctrl_f}n", f1]

// The keys that correct the word at the cursor.
pub fn correct_to(respellings: Str) -> Text { "\t{ctrl_u}{respellings}\r" }
