import ./desk { Desk, clear, down, escape }

const forms_key = "\x06"
const delete = "\x1b[3~"

fn own_forms(editor: Desk) -> List<Text> { editor.state.book.forms.map(shape => "{shape}") }

test "picking a form measures the poem against it" {
  var editor = Desk("an old silent pond")
  expect editor.press("{forms_key}{down.repeat(3)}\r").contains("haiku · 1 of 3 lines · 1 fit")
  expect editor.press("{forms_key}{down}{escape}").contains("haiku · 1 of 3")
  expect editor.state.poem.text == "an old silent pond"
}

test "a form that she defines is used, and joins the list" {
  var editor = Desk("the day\ngrey")
  expect editor.press("{forms_key}nstep\t2 1\taa\r").contains("step · 2 of 2 lines · 2 fit\n")
  expect own_forms(editor) == ["step; 2 1; AA"]
}

test "she can change her form, and remove it" {
  var editor = Desk()
  _ = editor.press("{forms_key}nstep\t2 1\r{forms_key}e\t{clear}3\t\t \r")
  expect own_forms(editor) == ["step; 3; ; repeats"]
  _ = editor.press("{forms_key}{delete}{delete}{escape}")
  expect own_forms(editor) == [] and editor.state.poem.shape.name == "step"
}

test "a form that makes no sense is explained, and not saved" {
  var editor = Desk()
  expect editor.press("{forms_key}nSonnet\r").contains("built-in form has that name")
  expect editor.press("s\tten\r").contains("whole numbers")
  expect own_forms(editor) == []
}

test "the dialog says what X means" {
  var editor = Desk()
  expect editor.press("{forms_key}nloose\t\tXAXA").contains("X leaves a line free of rhyme.")
}

test "a form with one length and no rhymes holds for every line" {
  var editor = Desk("day\nway\nnight")
  expect editor.press("{forms_key}ntens\t10").contains("Lines: 1, 2…")
  screen = editor.press("\r")
  expect screen.count("✗  1/10") == 3 and screen.starts_with("tens · 3 lines · 0 fit\n")
}

test "a form with several lengths still ends" {
  var editor = Desk("day\nway\nnight\nlight")
  expect editor.press("{forms_key}nmine\t5 7 5\r").contains("past the end of the form")
}

test "the list opens on the sonnet for a poem that has it with no meter" {
  var editor = Desk("day", "sonnet; 10; ABAB CDCD EFEF GG")
  expect editor.press(forms_key).contains("anapestic 3 3 2 2 3")
  _ = editor.press("\r")
  expect "{editor.state.poem.shape}" == "sonnet; iambic 5; ABAB CDCD EFEF GG"
}

test "a form may have one of the four meters, even in the smallest window" {
  var editor = Desk("day", size: each([(80, 24), (40, 12)]))
  _ = editor.press("{forms_key}nhymn\t")
  for name in ["iambic,", "trochaic,", "anapestic,", "dactylic."] {
    expect editor.press("").contains(name)
  }

  expect editor.press("iambic\r").contains("Give the meter its beats")
  expect editor.press("{clear}spondaic 4\r").contains("A meter is iambic, trochaic,")
  expect own_forms(editor) == []
  expect editor.press("{clear}Iambic 4 3\tABAB\r").contains("✗  1/8")
  expect own_forms(editor) == ["hymn; iambic 4 3; ABAB"]
}

test "a form that she adapts keeps its meter" {
  var editor = Desk(shape: "blank verse")
  _ = editor.press("{forms_key}e\r")
  expect own_forms(editor) == ["my blank verse; iambic 5; ; repeats"]
}
