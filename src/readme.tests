// These tests follow README.md's examples, and look for what the program shows in its pictures.
import ./desk { Desk }
import ./form_helpers { pick_form }
import ./printout

const readme: Str = embed "../README.md"

// Whether these rows make up one of its indented blocks.
fn is_pictured(rows: Str) -> Bool {
  readme.contains("\n\n{rows.lines().map(row => "    {row}\n").join("")}\n")
}

test "the haiku is shown and printed as in README.md" {
  haiku = "Embers of the fire\nthe evening wind climbs higher\none cold star"
  expect is_pictured(haiku)

  var editor = Desk(size: (64, 12))
  expect is_pictured(editor.press(pick_form("haiku") + haiku.replace("\n", "\r")))
  expect editor.underlined() == ["Embers", "climbs"]
  expect is_pictured(printout.text(editor.state.poem))
}

test "the blank verse is shown as in README.md" {
  lines = "To be, or not to be, that is the question\rOnly the moon is awake in the night"
  var editor = Desk(size: (68, 10))
  expect is_pictured(editor.press(pick_form("blank verse") + lines))
}
