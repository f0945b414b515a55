import ./desk { Desk, left }

test "the screen says which reading makes the line fit" {
  var editor = Desk(shape: "haiku; 5 7 5")
  expect editor.press("beside the fire").contains("Fits, reading fire as FY-er (2).")
  expect editor.press(" now").contains("Fits, reading fire as FYR (1).")
  expect editor.press(" and then").contains("3 syllables over.")
}

test "the screen says how the cursor's word is said, and how we know" {
  var editor = Desk("slithy fire ", "one; 3")
  expect editor.press("").contains("fire (listed): FY-er [FYR]")
  expect editor.press(left.repeat(6)).contains("slithy (a guess): SLI-thee")
  expect editor.underlined() == ["slithy", "SLI-thee"]
}

test "a guessed reading that fits is shown as a guess" {
  var editor = Desk("spire", "one; 1")
  expect editor.press("").contains("Fits, reading spire as SPYR? (1).")
}

test "the top row sums the poem up" {
  var editor = Desk("day\nnight", "tercet; 1 2 3; AAA")
  expect editor.press("").contains("tercet · 2 of 3 lines · 1 fit · 1 rhyme missed")
  expect editor.press("").contains("1 syllable short. The form wants rhyme A here.")
}
