// These tests cut text and put it back, with keys that go through the whole view.
import ./desk { Desk }
import ./keyboard {
  ctrl_a, ctrl_e, ctrl_f, ctrl_k, ctrl_l, ctrl_r, ctrl_s, ctrl_u, ctrl_w, ctrl_y, ctrl_z, down,
  escape, f1, insert, page_down, up,
}

const three_lines = "the day is long\nthe night is cold\nbeside the fire"

// The cursor starts at the end of the poem.
fn after(keys: [Str]) -> Text {
  var editor = Desk(three_lines)
  _ = editor.press(keys.join(""))
  editor.state.poem.text
}

test "a line that's cut with its line break can be moved" {
  expect after([up, ctrl_a, ctrl_k, ctrl_k, up, ctrl_y])
    == "the night is cold\nthe day is long\nbeside the fire"
}

test "cuts in either direction come back in the poem's order" {
  expect after([ctrl_w, ctrl_w, ctrl_y]) == three_lines
  expect after([up, ctrl_e, ctrl_u, ctrl_k, ctrl_y]) == three_lines
}

test "after a move, a cut starts afresh" {
  expect after([up, ctrl_a, ctrl_k, down, ctrl_k, ctrl_y]) == "the day is long\n\nbeside the fire"
}

test "a press that cuts nothing leaves the last cut alone" {
  expect after([ctrl_w, ctrl_e, ctrl_k, ctrl_y]) == three_lines
  expect after([ctrl_w, ctrl_k, ctrl_w, ctrl_y]) == three_lines
}

test "putting a cut back is undone by itself" {
  expect after([ctrl_w, "ice", ctrl_y, "s{ctrl_z}{ctrl_z}"]).ends_with("beside the ice")
}

test "each cut of a run is undone by itself" {
  var editor = Desk("the day is long")
  _ = editor.press("{ctrl_w}{ctrl_w}{ctrl_z}")
  expect editor.state.poem.text == "the day is "
  _ = editor.press(ctrl_z)
  expect editor.state.poem.text == "the day is long"
}

test "a dialog's field has a cut of its own" {
  var editor = Desk("the day is long")
  _ = editor.press("{ctrl_w}\t{ctrl_u}")
  expect editor.state.dialog is some(:correction(fields)) and fields.respellings == ""
  _ = editor.press(ctrl_y)
  expect editor.state.dialog is some(:correction(fields)) and fields.respellings == "iz"
  _ = editor.press(escape)
  _ = editor.press(ctrl_y)
  expect editor.state.poem.text == "the day is long"
}

table Cutter    | key: tui.Key | mods: tui.Mods {
  to_end        | :char('k')   | :ctrl
  to_start      | :char('u')   | :ctrl
  to_space      | :char('w')   | :ctrl
  next_word     | :char('d')   | :alt
  last_word     | :backspace   | :alt
  last_word_too | :backspace   | :ctrl
}

table Piece | text: Str {
  day       | "day"
  night     | "nuit d'été"
  farmer    | "👩‍🌾"
  space     | " "
  comma     | ",\t"
  line_end  | "\n"
}

type Pieces = List<Piece> where it.size <= 12
type ShortText = Text where it.size <= 40
type Cuts = List<Cutter> where it.size <= 8

fn desk_between(before: Str, rest: Str) -> Desk {
  var editor = Desk(rest)
  editor.session.send_keys("{up.repeat(rest.size)}{ctrl_a}")
  editor.session.send_event(:paste(before))
  _ = editor.frame()
  editor
}

// Returns the poem as the last of them leaves it.
fn cut_with(edit editor: Desk, cuts: [Cutter]) -> Text {
  for cut in cuts { editor.session.send_event(:key(cut.key, cut.mods)) }
  _ = editor.frame()
  editor.state.poem.text
}

test "Ctrl-Y puts back all that a run of cuts took, in order" (
  before: Pieces,
  rest: Pieces,
  cuts: Cuts,
) {
  var editor =
    desk_between(before.map(piece => piece.text).join(""), rest.map(piece => piece.text).join(""))
  whole = copy editor.state.poem.text
  _ = cut_with(edit editor, cuts)
  _ = editor.press(ctrl_y)
  expect editor.state.poem.text == whole
}

// A cut can join two characters into one, and the cursor then moves to its edge.
test "no character of any text is lost by a run of cuts" (
  before: ShortText,
  rest: ShortText,
  cuts: Cuts,
) {
  var editor = desk_between("{before}e", "{each("", "\n\u{301}")}{rest}")
  whole = editor.state.poem.text.char_list().sorted()
  _ = cut_with(edit editor, cuts)
  _ = editor.press(ctrl_y)
  expect editor.state.poem.text.char_list().sorted() == whole
}

test "after any other key, even one that does nothing, the next cut starts afresh" {
  other = each(up, down, page_down, ctrl_e, ctrl_l, ctrl_s, ctrl_r, insert, "x", ctrl_y)
  dialog = each("", "\t{ctrl_u}{escape}", "{ctrl_f}{escape}", "{f1}{escape}")
  var editor = Desk("the cold night\nthe long day")
  _ = editor.press(ctrl_w)
  _ = editor.press(if dialog == "" { other } else { dialog })
  whole = copy editor.state.poem.text
  expect cut_with(edit editor, [:to_space]) != whole
  _ = editor.press(ctrl_y)
  expect editor.state.poem.text == whole
}

test "those are all of the keys that the library cuts with" {
  keys: List<tui.Key> = [:backspace, :delete, :insert, :home, :end, :left, :right, :up, :down]
  for key in keys + List.filled_by(95, at => tui.Key.char(Char(u8(32 + at)))) {
    for mods in tui.Mods.all {
      var editor = Editor.new([])
      editor.set_text("the day ", "is long")
      _ = editor.handle_event(:key(key, mods))
      editor.set_text("", "")
      _ = editor.handle_event(:key(:char('y'), :ctrl))
      is_listed = Cutter.all.any(cutter => cutter.key == key and cutter.mods == mods)
      expect (key, mods, editor.text() != "") == (key, mods, is_listed)
    }
  }
}
