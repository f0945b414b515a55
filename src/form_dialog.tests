import ./desk { Desk }
import ./form_helpers { form_of, pick_form }
import ./keyboard { ctrl_f, ctrl_u, delete, down, end_key, escape, up }
import ./notebook { Notebook }

fn own_forms(editor: Desk) -> List<Text> { editor.state.book.forms.map(shape => "{shape}") }

test "picking a form measures the poem against it" {
  var editor = Desk("an old silent pond")
  expect editor.press(pick_form("haiku")).contains("haiku · 1 of 3 lines · 1 fit")
  expect editor.press("{ctrl_f}{down}{escape}").contains("haiku · 1 of 3")
  expect editor.state.poem.text == "an old silent pond"
}

test "the list has the built-in forms, then her own, and then the poem's" {
  var editor = Desk("day", "rondelet; 4 8; AB")
  editor.state.change_notebook(:define_form(form_of("hymn; 8 6")))
  expect editor.state.forms().map(shape => shape.name).join(", ")
    == "free verse, sonnet, Petrarchan sonnet, haiku, tanka, cinquain, limerick, villanelle, "
      + "ballad, heroic couplets, blank verse, hymn, rondelet"
}

test "a form that she defines is used, and joins the list" {
  var editor = Desk("the day\ngrey")
  expect editor.press("{ctrl_f}nstep\t2 1\taa\r").contains("step · 2 of 2 lines · 2 fit\n")
  expect own_forms(editor) == ["step; 2 1; AA"]
}

test "she can change her form, and remove it" {
  var editor = Desk()
  _ = editor.press("{ctrl_f}nstep\t2 1\r{ctrl_f}e\t{ctrl_u}3\t\t \r")
  expect own_forms(editor) == ["step; 3; ; repeats"]
  _ = editor.press("{ctrl_f}{delete}{delete}{escape}")
  expect own_forms(editor) == [] and editor.state.poem.shape.name == "step"
}

test "a form that makes no sense is explained, and not saved" {
  var editor = Desk()
  expect editor.press("{ctrl_f}nSonnet\r").contains("built-in form has that name")
  expect editor.press("s\tten\r").contains("whole numbers")
  expect own_forms(editor) == []
}

test "the dialog says what X means" {
  var editor = Desk()
  expect editor.press("{ctrl_f}nloose\t\tXAXA").contains("X leaves a line free of rhyme.")
}

test "a form with one length and no rhymes holds for every line" {
  var editor = Desk("day\nway\nnight")
  expect editor.press("{ctrl_f}ntens\t10").contains("Lines: 1, 2…")
  screen = editor.press("\r")
  expect screen.count("✗  1/10") == 3 and screen.starts_with("tens · 3 lines · 0 fit\n")
}

test "a form with several lengths still ends" {
  var editor = Desk("day\nway\nnight\nlight")
  expect editor.press("{ctrl_f}nmine\t5 7 5\r").contains("past the end of the form")
}

const poem_only = "only in this poem"
const old_sonnet = "sonnet; 10; ABAB CDCD EFEF GG"

test "a sonnet with no meter is kept, until the built-in one is picked" {
  var editor = Desk("day", old_sonnet)
  expect editor.press(ctrl_f).contains("anapestic 3 3 2 2 3")
  _ = editor.press("\r")
  expect "{editor.state.poem.shape}" == old_sonnet
  _ = editor.press(pick_form("sonnet"))
  expect "{editor.state.poem.shape}" == "sonnet; iambic 5; ABAB CDCD EFEF GG"
}

test "the poem's own definition is listed beside the notebook's, and can't be removed" {
  var editor = Desk("day", "mine; 4 4; AA")
  editor.state.change_notebook(:define_form(form_of("mine; 6 6; AA")))
  screen = editor.press(ctrl_f)
  expect screen.contains("6 6") and screen.count(poem_only) == 1
  expect ui.highlighted_text(editor.frame()).contains("4 4")
  expect editor.press(delete) == screen
  _ = editor.press("\r")
  expect "{editor.state.poem.shape}" == "mine; 4 4; AA" and own_forms(editor) == ["mine; 6 6; AA"]
}

test "a form that only the poem has is labeled, even in the smallest window" {
  name = each("rondelet", "a rondelet with a very long name")
  var editor = Desk("day", "{name}; 4 8; AB", size: each([(80, 24), (40, 12)]))
  expect editor.press(ctrl_f).contains(poem_only)
}

test "adapting the poem's form puts it in her notebook, under a name that's free" {
  var editor = Desk("day", "rondelet; 4 8; AB")
  expect not editor.press("{ctrl_f}e\r{ctrl_f}").contains(poem_only)
  expect own_forms(editor) == ["rondelet; 4 8; AB"]

  editor = Desk("day", old_sonnet)
  expect editor.press("{ctrl_f}e\r{ctrl_f}").contains(poem_only)
  expect own_forms(editor) == ["my {old_sonnet}"]
}

test "a form that she replaces on purpose leaves the list" {
  var editor = Desk()
  screen = editor.press("{ctrl_f}nstep\t2 1\r{ctrl_f}e\t{ctrl_u}3 1\r{ctrl_f}")
  expect screen.contains("3 1") and not screen.contains("2 1")
}

test "a form that she removes stays in the list if it was ever only in this poem" {
  remove_last = "{ctrl_f}{end_key}{delete}"
  var editor = Desk("day", "rondelet; 4 8; AB")
  expect editor.press("{ctrl_f}e\r{pick_form("haiku")}{remove_last}").contains("rondelet")
  expect own_forms(editor) == []

  editor = Desk("day")
  expect not editor.press("{ctrl_f}nstep\t2 1\r{pick_form("haiku")}{remove_last}").contains("step")
}

test "a form may have one of the four meters, even in the smallest window" {
  var editor = Desk("day", size: each([(80, 24), (40, 12)]))
  _ = editor.press("{ctrl_f}nhymn\t")
  for name in ["iambic,", "trochaic,", "anapestic,", "dactylic."] {
    expect editor.press("").contains(name)
  }

  expect editor.press("iambic\r").contains("Give the meter its beats")
  expect editor.press("{ctrl_u}spondaic 4\r").contains("A meter is iambic, trochaic,")
  expect own_forms(editor) == []
  expect editor.press("{ctrl_u}Iambic 4 3\tABAB\r").contains("✗  1/8")
  expect own_forms(editor) == ["hymn; iambic 4 3; ABAB"]
}

test "a form that she adapts keeps its meter" {
  var editor = Desk(shape: "blank verse; iambic 5; ; repeats")
  _ = editor.press("{ctrl_f}e\r")
  expect own_forms(editor) == ["my blank verse; iambic 5; ; repeats"]
}

table Sample  | definition: Str {
  haiku       | "haiku; 5 7 5"
  short_haiku | "haiku; 3 5 3"
  mine        | "mine; 4 4; AA"
  longer_mine | "mine; 6 6; AA"
  rondelet    | "rondelet; 4 8 4 8 8 8 4; ABAABBA"
}

// The last two are done in another window.
type Step = pick(Row) | adapt(Row) | remove(Row) | define_elsewhere(Sample) | remove_elsewhere
type Row = Int where 0 <= it <= 3
type Steps = List<Step> where it.size <= 6

// Opens the list, and goes to a row that's counted from its end.
fn go_to(row: Int) -> Text { "{ctrl_f}{end_key}{up.repeat(row)}" }

fn take_step(edit editor: Desk, step: Step) {
  var book: Notebook = editor.state.book
  match step {
    :pick(row) => _ = editor.press("{go_to(row)}\r")
    :adapt(row) => _ = editor.press("{go_to(row)}e\r")
    :remove(row) => _ = editor.press("{go_to(row)}{delete}{escape}")
    :define_elsewhere(sample) => book.apply(:define_form(form_of(sample.definition)))
    :remove_elsewhere => book.forms.clear()
  }

  if book != editor.state.book and step is :define_elsewhere(_) | :remove_elsewhere {
    editor.state.adopt_saved(book)
  }
}

// What each row below the built-in ones gives when it's picked.
fn added_rows(editor: Desk) -> List<Form> {
  var trial = Desk(), found = List<Form>()
  loop {
    trial.state = editor.state
    _ = trial.press(go_to(found.size))
    if trial.state.dialog is some(:forms(row)) and row < form.built_in.size { return found }
    _ = trial.press("\r")
    found.push(trial.state.poem.shape)
  }
}

test "whatever she does, the list opens on the poem's form, and loses none that only the poem had" (
  start: Sample,
  steps: Steps,
) {
  var editor = Desk("day", start.definition), only_copies = List<Form>()
  for step in steps + [Step.pick(0)] {
    (shape, book) = (editor.state.poem.shape, editor.state.book)
    if not (form.built_in + book.forms).has(shape) { only_copies.push_unique(shape) }
    _ = editor.press("{ctrl_f}\r")
    expect editor.state.poem.shape == shape and editor.state.book == book

    take_step(edit editor, step)
    rows = added_rows(editor)
    expect only_copies.filter(kept => not rows.has(kept)) == []
    expect rows.all(row => rows.count(other => other == row) == 1)
  }
}
