import ./desk { Desk }
import ./keyboard { correct_to, ctrl_u, left, up }

test "the screen says which reading makes the line fit" {
  var editor = Desk(shape: "haiku; 5 7 5")
  expect editor.press("beside the fire").contains("Fits, reading fire as FY-er (2).")
  expect editor.press(" now").contains("Fits, reading fire as FYR (1).")
  expect editor.press(" and then").contains("3 syllables over.")
}

test "the screen says how the cursor's word is said, and how we know" {
  var editor = Desk("slithy fire ", "one; 3")
  expect editor.press("").contains("fire (listed): FY-er [FYR]")
  expect editor.press(left.repeat(6)).contains("slithy (a guess): SLI-thee")
  expect editor.underlined() == ["slithy", "SLI-thee"]
}

test "a guessed reading that fits is shown as a guess" {
  var editor = Desk("spire", "one; 1")
  expect editor.press("").contains("Fits, reading spire as SPYR? (1).")
}

test "the top row sums the poem up" {
  var editor = Desk("day\nnight", "tercet; 1 2 3; AAA")
  expect editor.press("").contains("tercet · 2 of 3 lines · 1 fit · 1 rhyme missed")
  expect editor.press("").contains("1 syllable short. The form wants rhyme A here.")
}

test "the top row and the sentence own up to a guess until it's corrected" {
  var editor = Desk("the day\nthe squire", "pair; 2; AA")
  expect editor.press("").contains("2 fit? · 1 rhyme missed?\n")
  expect editor.press("").contains("All of this rests on a guess. Fits, reading squire")

  screen = editor.press(correct_to("SKWYR"))
  expect screen.contains("2 fit · 1 rhyme missed\n")
  expect not screen.contains("?") and not screen.contains("guess")
}

test "a guessed count casts no doubt on a miss, nor a guessed rhyme on a count" {
  var editor = Desk("the day\nzork night", "pair; 2; AA")
  expect editor.press("").contains("2 fit? · 1 rhyme missed\n")
  expect editor.press("").contains("The count rests on a guess. Fits. The form wants")

  editor = Desk("zork\nnight", "pair; ; AA")
  expect editor.press("").contains("The miss rests on a guess. 1 syllable. The form wants")
}

test "a guess past the end of the form casts no doubt on the fits" {
  var editor = Desk("day\nway\nzork", "pair; 1; AA")
  expect editor.press("").contains("2 fit\n") and not editor.press("").contains("rests on")
}

test "the smallest window cuts off no sign of a guess" {
  name = each("pair", "a form whose name is as wide as the whole window")
  var editor = Desk("day\n" + "squire ".repeat(10), "{name}; 10; AA", (40, 12))
  rows = editor.press("").lines().map(row => "{row}")
  expect rows[0].starts_with(name[..4]) and rows[0].ends_with(" · 1 fit? · 1 rhyme missed?")
  expect rows.any(row => row.contains("rests on a guess"))
}

test "under a meter, a line is short of or over the nearest length" {
  var editor = Desk("And the moon and the stars and the", "x; anapestic 3")
  expect editor.press(" river").contains("\nFits.\n")
  expect editor.press(" bank").contains("2 syllables over.")
  expect editor.press("{ctrl_u}The moon and the stars").contains("3 syllables short.")
}

const heroic_lines = """
  A little yellow bird sat on the roof
  The night is dark and cold, nothing is here
  The night is dark and cold nothing is here
  Only the moon is awake in the night
  """

test "the top row counts the lines that are off the beat, and the sentence names the words" {
  var editor = Desk(heroic_lines, "heroic; iambic 5")
  expect editor.press("").starts_with("heroic · 4 lines · 4 fit · 2 off the beat\n")
  expect editor.press("").contains("\nOff the beat: “awake”. Fits.\n")
  expect editor.press(up).contains("\nOff the beat: “nothing”. Fits.\n")
  expect editor.press(up).contains("\nFits.\n")

  editor = Desk("awake beside the", "x; trochaic 3")
  expect editor.press("").contains("Off the beat: “awake”, “beside”. Fits.")
}

test "a line that's off the beat owns up to a guess until it's corrected" {
  var editor = Desk("of that colossal wave", "x; iambic 3")
  var screen = editor.press("")
  expect screen.contains("✓! 6/6 ?") and screen.contains("1 fit? · 1 off the beat?\n")
  expect screen.contains("The count rests on a guess, as does the beat. Off the beat: “colossal”.")

  screen = editor.press("{left.repeat(6)}{correct_to("kuh-LOS-ul")}")
  expect screen.contains("✓  6/6   A") and screen.starts_with("x · 1 line · 1 fit\n")
  expect screen.lines()[1].replace(" ", "") == `│˘\˘/˘/`
}

test "a guess in a line that keeps the beat casts no doubt on one that doesn't" {
  var editor = Desk("the slithy night\nin the night and", "x; iambic 2")
  expect editor.press("").contains("2 fit? · 1 off the beat\n")
  expect not editor.press("").contains("guess")
}

test "the smallest window has room for the lines that are off the beat" {
  var editor = Desk(heroic_lines, "blank verse; iambic 5", (40, 12))
  expect editor.press("").starts_with("blank verse · 4 fit · 2 off the beat\n")

  editor = Desk("the day\nof that colossal zork", "x; iambic 1 3; AA", (40, 12))
  screen = editor.press("")
  expect screen.starts_with("2 fit? · 1 off the beat? · 1 missed?\n")
  expect screen.contains("rests on a guess") and screen.contains("“colossal”")
}

test "the largest totals keep their question marks" {
  totals = "10,564 fit? · 10,564 off the beat? · 5,282 rhymes missed?"
  expect shortened(totals, 45) == "10,564 fit? · 10,564 off? · 5,282 missed?"
  expect shortened(totals, 40) == "10,564 fit? 10,564 off? 5,282 missed?"
}

test "under a meter, the screen says which stresses were chosen" {
  var editor = Desk("I will present", "x; iambic 2")
  expect editor.press("").contains("Fits, reading present as pri-ZENT (2).")

  editor = Desk("I will present", "x; 4")
  expect editor.press("").contains("\nFits.\n")
}
