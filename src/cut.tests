// These tests cut text and put it back, with keys that go through the whole view.
import ./desk { Desk, down, up }

const cut_to_end = "\x0b"
const cut_to_start = "\x15"
const cut_word = "\x17"
const put_back = "\x19"
const home = "\x01"

const three_lines = "the day is long\nthe night is cold\nbeside the fire"

// The cursor starts at the end of the poem.
fn after(keys: [Str]) -> Text {
  var editor = Desk(three_lines)
  _ = editor.press(keys.join(""))
  editor.state.poem.text
}

test "a line that's cut with its line break can be moved" {
  expect after([up, home, cut_to_end, cut_to_end, up, put_back])
    == "the night is cold\nthe day is long\nbeside the fire"
}

test "cuts in either direction come back in the poem's order" {
  expect after([cut_word, cut_word, put_back]) == three_lines
  expect after([up, "\x05", cut_to_start, cut_to_end, put_back]) == three_lines
}

test "after a move, a cut starts afresh" {
  expect after([up, home, cut_to_end, down, cut_to_end, put_back])
    == "the day is long\n\nbeside the fire"
}

test "a press that cuts nothing leaves the last cut alone" {
  expect after([cut_word, "\x05", cut_to_end, put_back]) == three_lines
  expect after([cut_word, cut_to_end, cut_word, put_back]) == three_lines
}

test "putting a cut back is undone by itself" {
  expect after([cut_word, "ice", put_back, "s\x1a\x1a"]).ends_with("beside the ice")
}

table Cutter    | key: tui.Key | mods: tui.Mods {
  to_end        | :char('k')   | :ctrl
  to_start      | :char('u')   | :ctrl
  to_space      | :char('w')   | :ctrl
  next_word     | :char('d')   | :alt
  last_word     | :backspace   | :alt
  last_word_too | :backspace   | :ctrl
}

table Piece | text: Str {
  day       | "day"
  night     | "nuit d'été"
  farmer    | "👩‍🌾"
  space     | " "
  comma     | ",\t"
  line_end  | "\n"
}

type Pieces = List<Piece> where it.size <= 12
type ShortText = Text where it.size <= 40
type Cuts = List<Cutter> where it.size <= 8

fn desk_between(before: Str, rest: Str) -> Desk {
  var editor = Desk(rest)
  editor.session.send_keys("{up.repeat(rest.size)}{home}")
  editor.session.send_event(:paste(before))
  _ = editor.frame()
  editor
}

// Returns the poem as the last of them leaves it.
fn cut_with(edit editor: Desk, cuts: [Cutter]) -> Text {
  for cut in cuts { editor.session.send_event(:key(cut.key, cut.mods)) }
  _ = editor.frame()
  editor.state.poem.text
}

test "Ctrl-Y puts back all that a run of cuts took, in order" (
  before: Pieces,
  rest: Pieces,
  cuts: Cuts,
) {
  var editor =
    desk_between(before.map(piece => piece.text).join(""), rest.map(piece => piece.text).join(""))
  whole = copy editor.state.poem.text
  _ = cut_with(edit editor, cuts)
  _ = editor.press(put_back)
  expect editor.state.poem.text == whole
}

// A cut can join two characters into one, and the cursor then moves to its edge.
test "no character of any text is lost by a run of cuts" (
  before: ShortText,
  rest: ShortText,
  cuts: Cuts,
) {
  var editor = desk_between("{before}e", "{each("", "\n\u{301}")}{rest}")
  whole = editor.state.poem.text.char_list().sorted()
  _ = cut_with(edit editor, cuts)
  _ = editor.press(put_back)
  expect editor.state.poem.text.char_list().sorted() == whole
}

test "after any other key, even one that does nothing, the next cut starts afresh" {
  other = each(up, down, "\x1b[6~", "\x05", "\x0c", "\x13", "\x12", "\x1b[2~", "x", put_back)
  dialog = each("", "\t{cut_to_start}\x1b", "\x06\x1b", "\x1bOP\x1b")
  var editor = Desk("the cold night\nthe long day")
  _ = editor.press(cut_word)
  _ = editor.press(if dialog == "" { other } else { dialog })
  whole = copy editor.state.poem.text
  expect cut_with(edit editor, [:to_space]) != whole
  _ = editor.press(put_back)
  expect editor.state.poem.text == whole
}

test "those are all of the keys that the library cuts with" {
  keys: List<tui.Key> = [:backspace, :delete, :insert, :home, :end, :left, :right, :up, :down]
  for key in keys + List.filled_by(95, at => tui.Key.char(Char(u8(32 + at)))) {
    for mods in tui.Mods.all {
      var editor = Editor.new([])
      editor.set_text("the day ", "is long")
      _ = editor.handle_event(:key(key, mods))
      editor.set_text("", "")
      _ = editor.handle_event(:key(:char('y'), :ctrl))
      is_listed = Cutter.all.any(cutter => cutter.key == key and cutter.mods == mods)
      expect (key, mods, editor.text() != "") == (key, mods, is_listed)
    }
  }
}
