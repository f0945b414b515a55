import extra/tui
import ./desk { Desk }
import ./keyboard {
  ctrl_n, ctrl_p, ctrl_q, down, escape, f1, left, page_down, page_up, to_each_screen, up,
}

test "only the guessed words are underlined" {
  var editor = Desk("Twas brillig, and the slithy toves\n")
  expect editor.underlined() == ["brillig", "slithy", "toves"]
}

test "Up and Down keep their column across a short line" {
  var editor = Desk("silver moon\n\ngolden sun")
  _ = editor.press("{left}{left}{left}{up}{up}X{down}{down}{down}Y")
  expect editor.state.poem.text == "silver Xmoon\n\ngolden sYun"
}

test "Ctrl-P and Ctrl-N are Up and Down" {
  var editor = Desk("the day is long\nthe night is cold\nbeside the fire")
  _ = editor.press("{ctrl_p}{ctrl_p}!{ctrl_n}?")
  expect editor.state.poem.text == "the day is long!\nthe night is col?d\nbeside the fire"
}

test "Up moves through the rows of a line that wraps" {
  var editor = Desk("first\n" + "la ".repeat(40))
  _ = editor.press(up)
  expect editor.state.poem.cursor().line == 1 and editor.state.poem.cursor().offset < 80
}

test "the page scrolls to the cursor" {
  var editor = Desk("alpha\n" + "la\n".repeat(30) + "omega")
  expect editor.press("").contains("omega") and not editor.press("").contains("alpha")
  expect editor.press(page_up.repeat(4)).contains("alpha")
  expect editor.press(page_down.repeat(4)).contains("omega")
}

test "F1 explains the margin, and keys don't reach the poem behind it" {
  var editor = Desk("fire")
  expect editor.press("{f1}x").contains("rests on a guess")
  expect not editor.press(escape).contains("rests on a guess") and editor.state.poem.text == "fire"
}

test "F1 explains a meter's marks, on pages that fit the smallest window" {
  var editor = Desk("fire", size: (40, 12))
  pages = editor.press(f1) + editor.press(page_down) + editor.press(page_down)
  for sample in ["\\", "!", "✓ 10+1/10", "✓!"] { expect pages.contains("│ {sample}  ") }
}

test "Ctrl-Q quits from any dialog" {
  var editor = Desk("fire")
  _ = editor.press(each(to_each_screen) + ctrl_q)
  expect editor.session.has_quit()
}

type Step = key(tui.Key, tui.Mods) | paste(Text) | resize(u8, u8)

test "whatever is typed, the cursor stays in view" (steps: List<Step>) {
  var editor =
    Desk("# Fire\nSome say the world will end in fire,\n\nsome say in ice.", "x; 8 4; AB")
  for step in steps {
    match step {
      :key(key, mods) =>
        editor.session.send_event(:key(key, if mods.has_alt { :plain } else { mods }))
      :paste(text) => editor.session.send_event(:paste(text))
      :resize(columns, rows) => editor.session.resize((Int(columns), Int(rows)))
    }

    frame = editor.frame()
    if frame.columns >= 40 and frame.rows >= 12 {
      expect frame.cursor is some((x, y)) and 0 <= x < frame.columns and 0 <= y < frame.rows
    }
  }
}
