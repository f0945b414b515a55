// These tests type whole poems, read the screen back, and compare it with the model.
import extra/tui { Frame, Run }
import ./desk { Desk }
import ./keyboard { correct_to, ctrl_u, down, up }
import ./model { Correction, Item, Poem, Sample, Shape }
import ./model_desk {
  Items, Steps, busy_poem, check_margins, desk_with, metered_poem, take_step, tall,
}
import ./read_back { margins, page_of, rule_column, styled_page_of, without_doubt }

test "a poem's margin agrees with the model as it's written and corrected" (
  items: Items,
  shape: Shape,
  steps: Steps,
) {
  var poem = Poem { items, shape, corrections: [] }
  var editor = desk_with(poem, 80)
  check_margins(editor.press(""), poem)
  for step in steps {
    take_step(edit editor, edit poem, step)
    check_margins(editor.press(""), poem)
  }
}

test "a long poem in a repeating form has letters past Z" {
  words: List<Sample> = [:day, :heard, :grey, :wind, :find, :me, :beard]
  items = List.filled_by(60, at => Item.one_word(words[at % words.size]))
  shape = Shape { lengths: [1, 2], pattern: [0, 1, 2, 1], repeats: true }
  poem = Poem { items, shape, corrections: [] }
  var editor = desk_with(poem, 80)
  check_margins(editor.press(""), poem)
  expect editor.press("").contains("→S2")
}

type Syllables = Int where 1 <= it <= 3

// Corrects the word to a sound that rhymes with no other.
fn check_plain_letters_stand(poem: Poem, guess: Str, syllables: Size) {
  var editor = desk_with(poem, 80)
  before = margins(editor.press(""))
  after = margins(editor.press("{guess}{correct_to("{"la-".repeat(syllables - 1)}ZOYB")}{ctrl_u}"))
  for at, margin in before {
    if not without_doubt(margin).1 {
      expect (at, after[at].contains("→")) == (at, margin.contains("→"))
    }
  }
}

test "correcting a guess doesn't make or mend a miss that had no question mark" (
  items: Items,
  shape: Shape,
  syllables: Syllables,
) {
  poem = Poem { items, shape, corrections: [] }
  guesses = Set.of(items.flat_map(item => item.words()).filter(word => poem.is_guess(word)))
  for guess in guesses { check_plain_letters_stand(poem, guess.written, syllables) }
}

test "a guessed count can keep two known words from rhyming" {
  var editor = Desk("7 beloved\nloved\n", "pair; 5 1; AB")
  expect margins(editor.press("")) == ["✓5/5?A?", "✓1/1B?"]
  expect margins(editor.press("7{correct_to("la-la-LA")}{ctrl_u}")) == ["✓5/5A", "✓1/1A→B"]
}

// A character of the poem as it's drawn, with the stress marks over it or over blanks after it.
data Glyph { char: Char, is_underlined: Bool, is_bold: Bool = false, marks: Text = "" }

// Returns the part of a row that's right of the margin, with a glyph for each column.
fn glyphs_in(row: [Run]) -> List<Glyph> {
  var glyphs = List<Glyph>()
  for run in row {
    for char in run.text.chars {
      glyphs.push(Glyph { char, is_underlined: run.style.underline, is_bold: run.style.bold })
      if char == '月' { glyphs.push(Glyph { char: ' ', is_underlined: false }) }
    }
  }

  copy glyphs[rule_column(row) + 1..]
}

// Reads the page from top to bottom, and leaves out the blanks.
fn read_page(frame: Frame) -> List<Glyph> {
  var page = List<Glyph>(), marks = List<Glyph>()
  for row in styled_page_of(frame) + [[Run { text: "│" }]] {
    glyphs = glyphs_in(row)

    // A "!" that's part of the poem isn't bold.
    if glyphs.any(
      glyph => glyph.char is '/' | '˘' | '\\' or (glyph.char == '!' and glyph.is_bold)
    ) {
      expect marks.is_empty()
      marks = glyphs
      continue
    }

    for column in 0..max(glyphs.size, marks.size) {
      if glyphs.get(column) is some(glyph) and glyph.char != ' ' { page.push(glyph) }
      if marks.get(column) is some(mark) and mark.char != ' ' {
        page[page.size - 1].marks.push_char(mark.char)
      }
    }

    marks = []
  }

  page
}

// Checks that the page has the whole poem, with exactly the guesses underlined, and that each word
// has the marks of the reading that was counted.
fn check_page(frame: Frame, poem: Poem) {
  var page = read_page(frame)
  written = poem.items.map(item => item.written()).join("").replace(" ", "")
  expect page.map(glyph => glyph.char) == written.char_list()

  verses = poem.measure()
  var at: Size = 0, verse: Size = 0
  for item in poem.items {
    var start = at
    for index, word in item.words() {
      while page[start].char is ',' | '—' { start += 1 }
      end = start + word.written.char_count()
      marks = page[start..end].map(glyph => glyph.marks).join("")
      expect (word, marks) == (word, verses[verse].reading[index].marks)
      for edit glyph in page[start..end] {
        expect (word, glyph.is_underlined) == (word, poem.is_guess(word))
        glyph = Glyph { char: glyph.char, is_underlined: false }
      }

      start = end
    }

    if not item.words().is_empty() { verse += 1 }
    at += item.written().replace(" ", "").char_count()
  }

  // Nothing but a word has a mark or an underline.
  expect page.filter(glyph => glyph.is_underlined or glyph.marks != "") == []
}

// At the narrow end, a long word is broken across rows.
type Columns = Int where 24 <= it <= 50

test "however a poem wraps, its guesses are underlined and its marks are the model's" (
  items: Items,
  shape: Shape,
  steps: Steps,
  columns: Columns,
) {
  var poem = Poem { items, shape, corrections: [] }
  var editor = desk_with(poem, 80)
  for step in steps { take_step(edit editor, edit poem, step) }
  editor.session.resize((columns, tall))
  check_page(editor.frame(), poem)
  check_margins(editor.press(""), poem)
}

fn check_scrolling(poem: Poem, columns: Int, height: Int) {
  var whole = desk_with(poem, columns), scrolled = desk_with(poem, columns)
  check_page(whole.frame(), poem)
  scrolled.session.resize((columns, height))
  for key in List.filled(6, up.repeat(3)) + List.filled(4, down.repeat(3)) {
    _ = scrolled.press(key)
    _ = whole.press(key)
    (all, part) = (whole.frame(), scrolled.frame())

    // A line of verse needs two rows. A window that leaves it fewer has nothing to compare.
    if page_of(part.text()).size < 2 { continue }

    // The cursor is at the same place in the poem, so it says how far the page has scrolled.
    (some((_, y)), some((_, scrolled_y))) = (all.cursor, part.cursor) else panic("no cursor")
    rows = part.runs()
    for at in 1..=styled_page_of(part).size { expect rows[at] == all.runs()[at + y - scrolled_y] }
    expect rows[scrolled_y] == all.runs()[y]
  }
}

type Height = Int where 9 <= it <= 16

test "a scrolled page is a part of the whole one, with the same styles" (
  items: Items,
  shape: Shape,
  columns: Columns,
  height: Height,
) {
  check_scrolling(Poem { items, shape, corrections: [] }, columns, height)
}

test "a busy poem with lines under X agrees with the model" {
  seed = each(0..40)
  var poem = busy_poem(u64(seed))
  for at in seed % 3..poem.shape.pattern.size by 3 { poem.shape.pattern[at] = none }
  var editor = desk_with(poem, 80)
  check_margins(editor.press(""), poem)
}

test "a busy poem agrees with the model, before and after a correction" {
  seed = each(0..40)
  var poem = busy_poem(u64(seed))
  check_scrolling(poem, 24 + seed % 8, 14)

  var editor = desk_with(poem, 80)
  check_margins(editor.press(""), poem)
  take_step(edit editor, edit poem, :correct(Correction.all[seed % Correction.all.size]))
  check_margins(editor.press(""), poem)
  check_page(editor.frame(), poem)
}

test "a busy poem in a meter agrees with the model, before and after a correction" {
  seed = each(0..48)
  var poem = metered_poem(seed)
  var editor = desk_with(poem, 80)
  check_margins(editor.press(""), poem)
  take_step(edit editor, edit poem, :correct(Correction.all[seed / 12]))
  editor.session.resize((40 + seed, tall))
  check_margins(editor.press(""), poem)
  check_page(editor.frame(), poem)
}
