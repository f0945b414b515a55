// These tests read the marks above the words on the screen. layout.tests checks which letter each
// one stands over.
import ./desk { Desk, margin_alone }
import ./read_back { above }

fn marks_alone(text: Str, lengths: Str) -> Text {
  var editor = Desk(text, "x; {lengths}")
  above(editor.press(""), text)
}

test "stresses appear above the words as they're typed" {
  var editor = Desk()
  rows = editor.press("Above the river\rnight").lines().map(row => "{row}")
  at = rows.find_where(row => row.ends_with("Above the river")) else panic("it isn't shown")
  expect rows[at - 1].ends_with("˘ /     ˘  / ˘") and rows[at + 2].ends_with("night")
}

test "a small word carries a beat if no stress is next to it" {
  expect marks_alone("To be, or not to be, that is the question", "iambic 5")
    == `˘ \ ˘ / ˘ \ ˘ \ ˘ / ˘`
  expect marks_alone("the present day", "iambic 2") == "˘ / ˘ /"
  expect marks_alone("I will present", "iambic 2") == `˘ \ ˘ /`
  expect marks_alone("the memory", "iambic 2") == `˘ / ˘ \`
  expect margin_alone(each("the present day", "I will present"), "iambic 2") == "✓ 4/4 A"
}

test "a word that's off the beat is marked, and so is its line" {
  line = "Only the moon is awake in the night"
  expect margin_alone(line, "iambic 5") == "✓! 10/10 A"
  expect marks_alone(line, "iambic 5") == "/ ˘ ˘ / ˘ ˘ ! ˘ ˘ /"
  expect margin_alone("Only the moon is awake in the river", "iambic 5") == "✓! 10+1/10 A"
  expect marks_alone("the moonlight and of the sea", "dactylic 3") == "˘ ! ! ˘ ˘ ˘ /"
}

test "the two liberties leave a line plain" {
  expect margin_alone("A little yellow bird sat on the roof", "iambic 5") == "✓ 10/10 A"
  expect margin_alone("The night is dark and cold, nothing is here", "iambic 5") == "✓ 10/10 A"
  expect marks_alone("The night is dark and cold nothing is here", "iambic 5")
    == "˘ / ˘ / ˘ / ! ˘ ˘ /"
}

test "stresses aren't judged in a line that can't fit, or under a form with no meter" {
  expect marks_alone("The summer sun is on the cold gray sea wall", "iambic 5")
    == "˘ / ˘ / ˘ ˘ ˘ / / / /"
  expect marks_alone("The summer sun is on the water", "iambic 5") == "˘ / ˘ / ˘ ˘ ˘ / ˘"
  expect marks_alone("Only the moon is awake in the night", "10") == "/ ˘ ˘ / ˘ ˘ / ˘ ˘ /"
}
