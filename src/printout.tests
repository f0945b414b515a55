import ./form_helpers { form_of }

fn printed(poem: Str, shape: Str = "free verse") -> Text {
  text(Draft(poem, form_of(shape), Map()))
}

test "each line of verse has its margin beside it and its marks above it" {
  poem = "To be, or not to be, that is the question\nOnly the moon is awake in the night"
  expect printed(poem, "blank verse; iambic 5; ; repeats").lines() == [
    `blank verse · 2 lines · 2 fit · 1 off the beat`,
    `                │  ˘  \  ˘   /   ˘  \    ˘  \    ˘   /  ˘`,
    `✓ 10+1/10  A    │ To be, or not to be, that is the question`,
    `                │ /  ˘   ˘  /   ˘  ˘ !   ˘    ˘  /`,
    `✓!  10/10  B    │ Only the moon is awake in the night`,
  ]
}

test "notes and blank lines keep their places, except for blank lines at the end" {
  poem = "# Night\nthe day is long\nthe night is cold\n\nbeside the fire"
  end = each("", "\n\n", "\n \t\n\u{a0}\u{3000}")
  expect printed(poem + end, "x; iambic 2; AA; repeats") == """
    x · 3 lines · 3 fit · 1 rhyme missed
                  │ # Night
                  │   ˘  /  ˘   /
    ✓  4/4   A    │ the day is long
                  │   ˘  /    ˘   /
    ✓  4/4   C →A │ the night is cold
                  │
                  │  ˘ /     ˘  /
    ✓  4/4   B    │ beside the fire

    """
}

test "a poem with nothing in it has only its top row" {
  blank = each("", "\n", "  \n\t")
  expect printed(blank) == "free verse · 0 lines\n"
  expect printed(blank, "haiku; 5 7 5") == "haiku · 0 of 3 lines · 0 fit\n"
}

test "a note or an ornament at the end has one row, with no margin for a line to come" {
  end = each("# 1819", "* * *")
  expect printed("\nday\n{end}", "pair; 1; AA") == """
    pair · 1 of 2 lines · 1 fit
                  │
                  │  /
    ✓  1/1   A    │ day
                  │ {end}

    """
}

test "a long line doesn't wrap" {
  line = "the cold gray sea ".repeat(30).trim_end()
  expect printed(line).lines() == [
    "free verse · 1 line",
    "                │ {"  ˘  /     /   /  ".repeat(30).trim_end()}",
    "  120      A    │ {line}",
  ]
}

test "the top row is never shortened, and keeps its doubts" {
  name = "a long name ".repeat(20).trim_end()
  expect printed("toves\nday", "{name}; 1; AA").lines()[0]
    == "{name} · 2 of 2 lines · 2 fit? · 1 rhyme missed?"
}

test "a tab is spaces, a terminal code is harmless, and spaces at the end go" {
  expect printed("\tday \u{a0}\n# \x1b[31m\x07\u{9b}\t").lines()[1..]
    == ["              │      /", "   1     A    │     day", "              │ # ?[31m??"]
}

test "any text prints as plain rows, with no spaces at their ends" (poem: Text) {
  output = printed(poem, each("free verse", "x; iambic 2; AA"))
  expect output.ends_with("\n")
  for row in output.trim_suffix("\n").split('\n') {
    expect not row.chars.any(char => char.is_unsafe_to_print())
    expect row.chars.last() is some(char) and not char.is_space()
  }
}
