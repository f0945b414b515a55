// These tests cut text and put it back, with keys that go through the whole view.
import ./desk { Desk, down, up }

const cut_to_end = "\x0b"
const cut_to_start = "\x15"
const cut_word = "\x17"
const put_back = "\x19"
const home = "\x01"

const three_lines = "the day is long\nthe night is cold\nbeside the fire"

// The cursor starts at the end of the poem.
fn after(keys: [Str]) -> Text {
  var editor = Desk(three_lines)
  _ = editor.press(keys.join(""))
  editor.state.poem.text
}

test "a line that's cut with its line break can be moved" {
  expect after([up, home, cut_to_end, cut_to_end, up, put_back])
    == "the night is cold\nthe day is long\nbeside the fire"
}

test "cuts in either direction come back in the poem's order" {
  expect after([cut_word, cut_word, put_back]) == three_lines
  expect after([up, "\x05", cut_to_start, cut_to_end, put_back]) == three_lines
}

test "after a move, a cut starts afresh" {
  expect after([up, home, cut_to_end, down, cut_to_end, put_back])
    == "the day is long\n\nbeside the fire"
}

test "a press that cuts nothing leaves the last cut alone" {
  expect after([cut_word, "\x05", cut_to_end, put_back]) == three_lines
  expect after([cut_word, cut_to_end, cut_word, put_back]) == three_lines
}

test "putting a cut back is undone by itself" {
  expect after([cut_word, "ice", put_back, "s\x1a\x1a"]).ends_with("beside the ice")
}
