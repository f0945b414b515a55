import ./desk { Desk }
import ./keyboard { correct_to, ctrl_u, left, up }
import ./model { Poem, Shape }
import ./model_desk { Items, busy_poem, desk_with, metered_poem }
import ./read_back { margins, without_doubt }

test "the screen says which reading makes the line fit" {
  var editor = Desk(shape: "haiku; 5 7 5")
  expect editor.press("beside the fire").contains("Fits, reading fire as FY-er (2).")
  expect editor.press(" now").contains("Fits, reading fire as FYR (1).")
  expect editor.press(" and then").contains("3 syllables over.")
}

test "the screen says how the cursor's word is said, and how we know" {
  var editor = Desk("slithy fire ", "one; 3")
  expect editor.press("").contains("fire (listed): FY-er [FYR]")
  expect editor.press(left.repeat(6)).contains("slithy (a guess): SLI-thee")
  expect editor.underlined() == ["slithy", "SLI-thee"]
}

test "a guessed reading that fits is shown as a guess" {
  var editor = Desk("spire", "one; 1")
  expect editor.press("").contains("Fits, reading spire as SPYR? (1).")
}

test "the top row sums the poem up" {
  var editor = Desk("day\nnight", "tercet; 1 2 3; AAA")
  expect editor.press("").contains("tercet · 2 of 3 lines · 1 fit · 1 rhyme missed")
  expect editor.press("").contains("1 syllable short. The form wants rhyme A here.")
}

test "the top row and the sentence own up to a guess until it's corrected" {
  var editor = Desk("the day\nthe squire", "pair; 2; AA")
  expect editor.press("").contains("2 fit? · 1 rhyme missed?\n")
  expect editor.press("").contains("All of this rests on a guess. Fits, reading squire")

  screen = editor.press(correct_to("SKWYR"))
  expect screen.contains("2 fit · 1 rhyme missed\n")
  expect not screen.contains("?") and not screen.contains("guess")
}

test "a guessed count casts no doubt on a miss, nor a guessed rhyme on a count" {
  var editor = Desk("the day\nzork night", "pair; 2; AA")
  expect editor.press("").contains("2 fit? · 1 rhyme missed\n")
  expect editor.press("").contains("The count rests on a guess. Fits. The form wants")

  editor = Desk("zork\nnight", "pair; ; AA")
  expect editor.press("").contains("The miss rests on a guess. 1 syllable. The form wants")
}

test "a guess past the end of the form casts no doubt on the fits" {
  var editor = Desk("day\nway\nzork", "pair; 1; AA")
  expect editor.press("").contains("2 fit\n") and not editor.press("").contains("rests on")
}

test "the smallest window cuts off no sign of a guess" {
  name = each("pair", "a form whose name is as wide as the whole window")
  var editor = Desk("day\n" + "squire ".repeat(10), "{name}; 10; AA", (40, 12))
  rows = editor.press("").lines().map(row => "{row}")
  expect rows[0].starts_with(name[..4]) and rows[0].ends_with(" · 1 fit? · 1 rhyme missed?")
  expect rows.any(row => row.contains("rests on a guess"))
}

test "under a meter, a line is short of or over the nearest length" {
  var editor = Desk("And the moon and the stars and the", "x; anapestic 3")
  expect editor.press(" river").contains("\nFits.\n")
  expect editor.press(" bank").contains("2 syllables over.")
  expect editor.press("{ctrl_u}The moon and the stars").contains("3 syllables short.")
}

const heroic_lines = """
  A little yellow bird sat on the roof
  The night is dark and cold, nothing is here
  The night is dark and cold nothing is here
  Only the moon is awake in the night
  """

test "the top row counts the lines that are off the beat, and the sentence names the words" {
  var editor = Desk(heroic_lines, "heroic; iambic 5")
  expect editor.press("").starts_with("heroic · 4 lines · 4 fit · 2 off the beat\n")
  expect editor.press("").contains("\nOff the beat: “awake”. Fits.\n")
  expect editor.press(up).contains("\nOff the beat: “nothing”. Fits.\n")
  expect editor.press(up).contains("\nFits.\n")

  editor = Desk("awake beside the", "x; trochaic 3")
  expect editor.press("").contains("Off the beat: “awake”, “beside”. Fits.")
}

test "a line that's off the beat owns up to a guess until it's corrected" {
  var editor = Desk("of that colossal wave", "x; iambic 3")
  var screen = editor.press("")
  expect screen.contains("✓! 6/6 ?") and screen.contains("1 fit? · 1 off the beat?\n")
  expect screen.contains("The count rests on a guess, as does the beat. Off the beat: “colossal”.")

  screen = editor.press("{left.repeat(6)}{correct_to("kuh-LOS-ul")}")
  expect screen.contains("✓  6/6   A") and screen.starts_with("x · 1 line · 1 fit\n")
  expect screen.lines()[1].replace(" ", "") == `│˘\˘/˘/`
}

test "a guess in a line that keeps the beat casts no doubt on one that doesn't" {
  var editor = Desk("the slithy night\nin the night and", "x; iambic 2")
  expect editor.press("").contains("2 fit? · 1 off the beat\n")
  expect not editor.press("").contains("guess")
}

test "the smallest window has room for the lines that are off the beat" {
  var editor = Desk(heroic_lines, "blank verse; iambic 5", (40, 12))
  expect editor.press("").starts_with("blank verse · 4 fit · 2 off the beat\n")

  editor = Desk("the day\nof that colossal zork", "x; iambic 1 3; AA", (40, 12))
  screen = editor.press("")
  expect screen.starts_with("2 fit? · 1 off the beat? · 1 missed?\n")
  expect screen.contains("rests on a guess") and screen.contains("“colossal”")
}

test "the largest totals keep their question marks" {
  totals = "10,564 fit? · 10,564 off the beat? · 5,282 rhymes missed?"
  expect shortened(totals, 45) == "10,564 fit? · 10,564 off? · 5,282 missed?"
  expect shortened(totals, 40) == "10,564 fit? 10,564 off? 5,282 missed?"
}

test "under a meter, the screen says which stresses were chosen" {
  var editor = Desk("I will present", "x; iambic 2")
  expect editor.press("").contains("Fits, reading present as pri-ZENT (2).")

  editor = Desk("I will present", "x; 4")
  expect editor.press("").contains("\nFits.\n")
}

// A margin's count has a question mark if there's one left when its letter's is taken out.
fn has_doubtful_count(margin: Str) -> Bool { without_doubt(margin).0.contains("?") }

fn has_doubtful_miss(margin: Str) -> Bool { margin.contains("?→") }

// Compares the top row with the margin, and then the sentence with each line's.
fn check_doubts_are_repeated(poem: Poem, columns: Int) {
  var editor = desk_with(poem, columns)
  screen = editor.press("")
  shown = margins(screen)
  measured = shown.filter(margin => margin.contains("/") and not margin.contains("/-"))
  expect screen.lines()[0].contains(" fit?") == measured.any(margin => has_doubtful_count(margin))
  expect screen.lines()[0].contains(" missed?") == shown.any(margin => has_doubtful_miss(margin))

  off = shown.filter(margin => margin.starts_with("✓!"))
  expect screen.lines()[0].contains(if off.is_empty() { " off" } else { " {off.size} off" })
    == not off.is_empty()
  expect screen.lines()[0].replace(" the beat", "").contains(" off?")
    == off.any(margin => has_doubtful_count(margin))

  while editor.state.poem.cursor().line > 0 {
    below = editor.press(up).cut_text("──\n").1 else panic("there's no rule below the poem")
    line = editor.state.poem.scanned.lines[editor.state.poem.cursor().line]
    margin = if line.is_verse { shown[line.verses_before] } else { "" }
    is_doubtful =
      (has_doubtful_count(margin) and not margin.contains("/-")) or has_doubtful_miss(margin)
    expect (margin, below.contains("rests on a guess")) == (margin, is_doubtful)
    expect (margin, below.contains("Off")) == (margin, margin.starts_with("✓!"))
  }
}

type Width = Int where 40 <= it <= 80

test "the top row and the sentence have the margin's doubts, at any width" (
  items: Items,
  shape: Shape,
  columns: Width,
) {
  check_doubts_are_repeated(Poem { items, shape, corrections: [] }, columns)
}

test "a busy poem's top row and sentence have the margin's doubts" {
  seed = each(0..20)
  check_doubts_are_repeated(busy_poem(u64(seed)), 40 + seed)
}

test "the top row and the sentence have the margin's doubts about the beat" {
  seed = each(0..24)
  check_doubts_are_repeated(metered_poem(seed), 40 + seed)
}
