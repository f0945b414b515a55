import extra/tui { Run }
import ./desk { Desk }
import ./form_helpers { form_of }
import ./model { Poem, Shape }
import ./model_desk { Items, Steps, busy_poem, check_margins, desk_with, metered_poem, take_step }
import ./read_back { rule_column, styled_page_of }

fn printed(poem: Str, shape: Str = "free verse") -> Text {
  text(Draft(poem, form_of(shape), Map()))
}

test "each line of verse has its margin beside it and its marks above it" {
  poem = "To be, or not to be, that is the question\nOnly the moon is awake in the night"
  expect printed(poem, "blank verse; iambic 5; ; repeats").lines() == [
    `blank verse · 2 lines · 2 fit · 1 off the beat`,
    `                │  ˘  \  ˘   /   ˘  \    ˘  \    ˘   /  ˘`,
    `✓ 10+1/10  A    │ To be, or not to be, that is the question`,
    `                │ /  ˘   ˘  /   ˘  ˘ !   ˘    ˘  /`,
    `✓!  10/10  B    │ Only the moon is awake in the night`,
  ]
}

test "notes and blank lines keep their places, except for blank lines at the end" {
  poem = "# Night\nthe day is long\nthe night is cold\n\nbeside the fire"
  end = each("", "\n\n", "\n \t\n\u{a0}\u{3000}")
  expect printed(poem + end, "x; iambic 2; AA; repeats") == """
    x · 3 lines · 3 fit · 1 rhyme missed
                  │ # Night
                  │   ˘  /  ˘   /
    ✓  4/4   A    │ the day is long
                  │   ˘  /    ˘   /
    ✓  4/4   C →A │ the night is cold
                  │
                  │  ˘ /     ˘  /
    ✓  4/4   B    │ beside the fire

    """
}

test "a poem with nothing in it has only its top row" {
  blank = each("", "\n", "  \n\t")
  expect printed(blank) == "free verse · 0 lines\n"
  expect printed(blank, "haiku; 5 7 5") == "haiku · 0 of 3 lines · 0 fit\n"
}

test "a note or an ornament at the end has one row, with no margin for a line to come" {
  end = each("# 1819", "* * *")
  expect printed("\nday\n{end}", "pair; 1; AA") == """
    pair · 1 of 2 lines · 1 fit
                  │
                  │  /
    ✓  1/1   A    │ day
                  │ {end}

    """
}

test "a long line doesn't wrap" {
  line = "the cold gray sea ".repeat(30).trim_end()
  expect printed(line).lines() == [
    "free verse · 1 line",
    "                │ {"  ˘  /     /   /  ".repeat(30).trim_end()}",
    "  120      A    │ {line}",
  ]
}

test "the top row is never shortened, and keeps its doubts" {
  name = "a long name ".repeat(20).trim_end()
  expect printed("toves\nday", "{name}; 1; AA").lines()[0]
    == "{name} · 2 of 2 lines · 2 fit? · 1 rhyme missed?"
}

test "a tab is spaces, a terminal code is harmless, and spaces at the end go" {
  expect printed("\tday \u{a0}\n# \x1b[31m\x07\u{9b}\t").lines()[1..]
    == ["              │      /", "   1     A    │     day", "              │ # ?[31m??"]
}

test "a guess that takes up no columns still has its row below" {
  expect printed("\u{1160}").lines()[3..] == ["              │"]
}

test "any text prints as plain rows, with no spaces at their ends" (poem: Text) {
  output = printed(poem, each("free verse", "x; iambic 2; AA"))
  expect output.ends_with("\n")
  for row in output.trim_suffix("\n").split('\n') {
    expect not row.chars.any(char => char.is_unsafe_to_print())
    expect row.chars.last() is some(char) and not char.is_space()
  }
}

// The row's margin made empty, and then a tilde in each column that's underlined.
fn underlines_of(row: [Run]) -> Text {
  rule = rule_column(row)
  columns =
    row.map(run => (if run.style.underline { "~" } else { " " }).repeat(tui.row_width([run])))
  "{" ".repeat(rule)}│{columns.join("")[rule + 1..].trim_end()}"
}

// The editor has to be wide enough that nothing wraps, with its cursor on a blank line at the end.
fn check_printout(edit editor: Desk) -> Text {
  frame = editor.frame()
  screen = frame.text()
  var expected: List<Text> = [screen.lines()[0]]
  for at, row in styled_page_of(frame) {
    expected.push(screen.lines()[at + 1])
    if row.any(run => run.style.underline) { expected.push(underlines_of(row)) }
  }

  output = text(editor.state.poem)
  expect output.lines().map(row => "{row}") == expected
  output
}

test "a printed poem has the editor's rows and underlines, and the model's margin" (
  items: Items,
  shape: Shape,
  steps: Steps,
) {
  var poem = Poem { items, shape, corrections: [] }
  var editor = desk_with(poem, 100)
  for step in steps { take_step(edit editor, edit poem, step) }
  check_margins(check_printout(edit editor), poem)
}

test "a busy poem prints as the editor shows it" {
  seed = each(0..24)
  poem = if each(true, false) { metered_poem(seed) } else { busy_poem(u64(seed)) }
  var editor = desk_with(poem, 100)
  check_margins(check_printout(edit editor), poem)
}

test "odd characters print as the editor draws them" {
  odd = each("\t", "\x1b[1m", "\u{ad}", "\u{301}", "\u{200b}", "\u{202e}", "\u{2028}", "👩‍🌾", "77")
  var editor = Desk("{odd}a{odd}wake {odd} fire\n# {odd}!\n", "x; iambic 2")
  _ = check_printout(edit editor)
}

test "a guess is marked in print in just the columns that the editor underlines" {
  word = each("7", "77", "月", "%", "to\u{ad}ves", "to\u{2060}ves", "to\u{301}ves", "tove’s", "का")
  before = each("", "\t", "👩‍🌾 ", "\u{200b}", "day-")
  var editor = Desk("{before}{word}, the {word}\n# {word}\n")
  expect check_printout(edit editor).lines().count(row => row.contains("~")) == 1
}

test "a printed margin is as wide as the editor's, which has room for the next line" {
  var editor = Desk("day\n", "x; 1 100")
  expect check_printout(edit editor).ends_with("\n✓   1/1    A    │ day\n")
}
