// These tests type whole poems, read the screen back, and compare it with the model.
import random
import extra/tui { Frame, Run }
import ./desk { Desk }
import ./keyboard { correct_to, ctrl_u, ctrl_x, down, escape, up }
import ./meter_model { Foot }
import ./model { Correction, Item, Poem, Sample, Shape }
import ./printout
import ./read_back { margins, page_of, rule_column, styled_page_of, without_doubt }

// Has room for any of these poems.
const tall = 150

type Items = List<Item> where 3 <= it.size <= 12
type Step = correct(Correction) | forget(Correction) | add(Item)
type Steps = List<Step> where it.size <= 4

// The cursor is left on a blank line below the poem.
fn desk_with(poem: Poem, columns: Int) -> Desk {
  text = poem.items.map(item => "{item.written()}\n").join("")
  Desk(text, poem.shape.definition(), (columns, tall))
}

// Takes the step in the model, and by keys in the editor.
fn take_step(edit editor: Desk, edit poem: Poem, step: Step) {
  match step {
    :correct(correction) => {
      _ = editor.press("{correction.word}{correct_to(correction.respellings)}{ctrl_u}")
      poem.corrections.push_unique(correction)
    }
    :forget(correction) => {
      key = if poem.corrections.has(correction) { ctrl_x } else { escape }
      _ = editor.press("{correction.word}\t{key}")
      _ = editor.press(ctrl_u)
      poem.corrections.retain(kept => kept != correction)
    }
    :add(item) => {
      _ = editor.press("{item.written()}\r")
      poem.items.push(item)
    }
  }
}

fn check_margins(screen: Str, poem: Poem) {
  shown = margins(screen).map(margin => without_doubt(margin))
  expected = poem.measure()
  expect shown.map(((margin, _)) => margin) == expected.map(verse => verse.margin)

  has_guess = expected.any(verse => verse.words.any(word => poem.is_guess(word)))
  for at, verse in expected {
    if poem.is_guess(verse.words[verse.words.size - 1]) { expect shown[at].1 }
    if not has_guess { expect not shown[at].1 }
  }
}

test "a poem's margin agrees with the model as it's written and corrected" (
  items: Items,
  shape: Shape,
  steps: Steps,
) {
  var poem = Poem { items, shape, corrections: [] }
  var editor = desk_with(poem, 80)
  check_margins(editor.press(""), poem)
  for step in steps {
    take_step(edit editor, edit poem, step)
    check_margins(editor.press(""), poem)
  }
}

test "a long poem in a repeating form has letters past Z" {
  words: List<Sample> = [:day, :heard, :grey, :wind, :find, :me, :beard]
  items = List.filled_by(60, at => Item.one_word(words[at % words.size]))
  shape = Shape { lengths: [1, 2], pattern: [0, 1, 2, 1], repeats: true }
  poem = Poem { items, shape, corrections: [] }
  var editor = desk_with(poem, 80)
  check_margins(editor.press(""), poem)
  expect editor.press("").contains("→S2")
}

// A margin's count has a question mark if there's one left when its letter's is taken out.
fn has_doubtful_count(margin: Str) -> Bool { without_doubt(margin).0.contains("?") }

fn has_doubtful_miss(margin: Str) -> Bool { margin.contains("?→") }

// Compares the top row with the margin, and then the sentence with each line's.
fn check_doubts_are_repeated(poem: Poem, columns: Int) {
  var editor = desk_with(poem, columns)
  screen = editor.press("")
  shown = margins(screen)
  measured = shown.filter(margin => margin.contains("/") and not margin.contains("/-"))
  expect screen.lines()[0].contains(" fit?") == measured.any(margin => has_doubtful_count(margin))
  expect screen.lines()[0].contains(" missed?") == shown.any(margin => has_doubtful_miss(margin))

  off = shown.filter(margin => margin.starts_with("✓!"))
  expect screen.lines()[0].contains(if off.is_empty() { " off" } else { " {off.size} off" })
    == not off.is_empty()
  expect screen.lines()[0].replace(" the beat", "").contains(" off?")
    == off.any(margin => has_doubtful_count(margin))

  while editor.state.poem.cursor().line > 0 {
    below = editor.press(up).cut_text("──\n").1 else panic("there's no rule below the poem")
    line = editor.state.poem.scanned.lines[editor.state.poem.cursor().line]
    margin = if line.is_verse { shown[line.verses_before] } else { "" }
    is_doubtful =
      (has_doubtful_count(margin) and not margin.contains("/-")) or has_doubtful_miss(margin)
    expect (margin, below.contains("rests on a guess")) == (margin, is_doubtful)
    expect (margin, below.contains("Off")) == (margin, margin.starts_with("✓!"))
  }
}

type Width = Int where 40 <= it <= 80

test "the top row and the sentence have the margin's doubts, at any width" (
  items: Items,
  shape: Shape,
  columns: Width,
) {
  check_doubts_are_repeated(Poem { items, shape, corrections: [] }, columns)
}

type Syllables = Int where 1 <= it <= 3

// Corrects the word to a sound that rhymes with no other.
fn check_plain_letters_stand(poem: Poem, guess: Str, syllables: Size) {
  var editor = desk_with(poem, 80)
  before = margins(editor.press(""))
  after = margins(editor.press("{guess}{correct_to("{"la-".repeat(syllables - 1)}ZOYB")}{ctrl_u}"))
  for at, margin in before {
    if not without_doubt(margin).1 {
      expect (at, after[at].contains("→")) == (at, margin.contains("→"))
    }
  }
}

test "correcting a guess doesn't make or mend a miss that had no question mark" (
  items: Items,
  shape: Shape,
  syllables: Syllables,
) {
  poem = Poem { items, shape, corrections: [] }
  guesses = Set.of(items.flat_map(item => item.words()).filter(word => poem.is_guess(word)))
  for guess in guesses { check_plain_letters_stand(poem, guess.written, syllables) }
}

test "a guessed count can keep two known words from rhyming" {
  var editor = Desk("7 beloved\nloved\n", "pair; 5 1; AB")
  expect margins(editor.press("")) == ["✓5/5?A?", "✓1/1B?"]
  expect margins(editor.press("7{correct_to("la-la-LA")}{ctrl_u}")) == ["✓5/5A", "✓1/1A→B"]
}

// A character of the poem as it's drawn, with the stress marks over it or over blanks after it.
data Glyph { char: Char, is_underlined: Bool, is_bold: Bool = false, marks: Text = "" }

// Returns the part of a row that's right of the margin, with a glyph for each column.
fn glyphs_in(row: [Run]) -> List<Glyph> {
  var glyphs = List<Glyph>()
  for run in row {
    for char in run.text.chars {
      glyphs.push(Glyph { char, is_underlined: run.style.underline, is_bold: run.style.bold })
      if char == '月' { glyphs.push(Glyph { char: ' ', is_underlined: false }) }
    }
  }

  copy glyphs[rule_column(row) + 1..]
}

// Reads the page from top to bottom, and leaves out the blanks.
fn read_page(frame: Frame) -> List<Glyph> {
  var page = List<Glyph>(), marks = List<Glyph>()
  for row in styled_page_of(frame) + [[Run { text: "│" }]] {
    glyphs = glyphs_in(row)

    // A "!" that's part of the poem isn't bold.
    if glyphs.any(
      glyph => glyph.char is '/' | '˘' | '\\' or (glyph.char == '!' and glyph.is_bold)
    ) {
      expect marks.is_empty()
      marks = glyphs
      continue
    }

    for column in 0..max(glyphs.size, marks.size) {
      if glyphs.get(column) is some(glyph) and glyph.char != ' ' { page.push(glyph) }
      if marks.get(column) is some(mark) and mark.char != ' ' {
        page[page.size - 1].marks.push_char(mark.char)
      }
    }

    marks = []
  }

  page
}

// Checks that the page has the whole poem, with exactly the guesses underlined, and that each word
// has the marks of the reading that was counted.
fn check_page(frame: Frame, poem: Poem) {
  var page = read_page(frame)
  written = poem.items.map(item => item.written()).join("").replace(" ", "")
  expect page.map(glyph => glyph.char) == written.char_list()

  verses = poem.measure()
  var at: Size = 0, verse: Size = 0
  for item in poem.items {
    var start = at
    for index, word in item.words() {
      while page[start].char is ',' | '—' { start += 1 }
      end = start + word.written.char_count()
      marks = page[start..end].map(glyph => glyph.marks).join("")
      expect (word, marks) == (word, verses[verse].reading[index].marks)
      for edit glyph in page[start..end] {
        expect (word, glyph.is_underlined) == (word, poem.is_guess(word))
        glyph = Glyph { char: glyph.char, is_underlined: false }
      }

      start = end
    }

    if not item.words().is_empty() { verse += 1 }
    at += item.written().replace(" ", "").char_count()
  }

  // Nothing but a word has a mark or an underline.
  expect page.filter(glyph => glyph.is_underlined or glyph.marks != "") == []
}

// At the narrow end, a long word is broken across rows.
type Columns = Int where 24 <= it <= 50

test "however a poem wraps, its guesses are underlined and its marks are the model's" (
  items: Items,
  shape: Shape,
  steps: Steps,
  columns: Columns,
) {
  var poem = Poem { items, shape, corrections: [] }
  var editor = desk_with(poem, 80)
  for step in steps { take_step(edit editor, edit poem, step) }
  editor.session.resize((columns, tall))
  check_page(editor.frame(), poem)
  check_margins(editor.press(""), poem)
}

fn check_scrolling(poem: Poem, columns: Int, height: Int) {
  var whole = desk_with(poem, columns), scrolled = desk_with(poem, columns)
  check_page(whole.frame(), poem)
  scrolled.session.resize((columns, height))
  for key in List.filled(6, up.repeat(3)) + List.filled(4, down.repeat(3)) {
    _ = scrolled.press(key)
    _ = whole.press(key)
    (all, part) = (whole.frame(), scrolled.frame())

    // A line of verse needs two rows. A window that leaves it fewer has nothing to compare.
    if page_of(part.text()).size < 2 { continue }

    // The cursor is at the same place in the poem, so it says how far the page has scrolled.
    (some((_, y)), some((_, scrolled_y))) = (all.cursor, part.cursor) else panic("no cursor")
    rows = part.runs()
    for at in 1..=styled_page_of(part).size { expect rows[at] == all.runs()[at + y - scrolled_y] }
    expect rows[scrolled_y] == all.runs()[y]
  }
}

type Height = Int where 9 <= it <= 16

test "a scrolled page is a part of the whole one, with the same styles" (
  items: Items,
  shape: Shape,
  columns: Columns,
  height: Height,
) {
  check_scrolling(Poem { items, shape, corrections: [] }, columns, height)
}

// Generated values lean toward the short and the plain, so this draws every part evenly.
fn busy_poem(seed: u64) -> Poem {
  var rng = random.new(seed), items = List<Item>()
  for _ in 0..12 {
    words = List.filled_by(4, _ => Sample.all[rng.below(Sample.all.size)])
    items.push(match rng.below(8) {
      0 => :note(words[0])
      1 | 2 => :one_word(words[0])
      3 | 4 => :two_words(words[0], words[1])
      else => :four_words([words[0], words[1], words[2], words[3]], model.Gap.all[rng.below(3)])
    })
  }

  shape = Shape {
    lengths: List.filled_by(rng.below(3), _ => 1 + rng.below(8)),
    pattern: List.filled_by(2 * rng.below(4), _ => rng.below(3)),
    repeats: rng.below(3) > 0,
  }

  Poem { items, shape, corrections: [] }
}

test "a busy poem with lines under X agrees with the model" {
  seed = each(0..40)
  var poem = busy_poem(u64(seed))
  for at in seed % 3..poem.shape.pattern.size by 3 { poem.shape.pattern[at] = none }
  var editor = desk_with(poem, 80)
  check_margins(editor.press(""), poem)
}

test "a busy poem agrees with the model, before and after a correction" {
  seed = each(0..40)
  var poem = busy_poem(u64(seed))
  check_scrolling(poem, 24 + seed % 8, 14)

  var editor = desk_with(poem, 80)
  check_margins(editor.press(""), poem)
  take_step(edit editor, edit poem, :correct(Correction.all[seed % Correction.all.size]))
  check_margins(editor.press(""), poem)
  check_page(editor.frame(), poem)
}

test "a busy poem's top row and sentence have the margin's doubts" {
  seed = each(0..20)
  check_doubts_are_repeated(busy_poem(u64(seed)), 40 + seed)
}

// With so few beats, many of the lines fit.
fn metered_poem(seed: Size) -> Poem {
  var poem = busy_poem(u64(seed))
  poem.shape.meter = Foot.all[seed % 4]
  poem.shape.lengths = [1 + seed / 4 % 3]
  poem.shape.repeats = true
  poem
}

test "a busy poem in a meter agrees with the model, before and after a correction" {
  seed = each(0..48)
  var poem = metered_poem(seed)
  var editor = desk_with(poem, 80)
  check_margins(editor.press(""), poem)
  take_step(edit editor, edit poem, :correct(Correction.all[seed / 12]))
  editor.session.resize((40 + seed, tall))
  check_margins(editor.press(""), poem)
  check_page(editor.frame(), poem)
}

test "the top row and the sentence have the margin's doubts about the beat" {
  seed = each(0..24)
  check_doubts_are_repeated(metered_poem(seed), 40 + seed)
}

// The row's margin made empty, and then a tilde in each column that's underlined.
fn underlines_of(row: [Run]) -> Text {
  rule = rule_column(row)
  columns =
    row.map(run => (if run.style.underline { "~" } else { " " }).repeat(tui.row_width([run])))
  "{" ".repeat(rule)}│{columns.join("")[rule + 1..].trim_end()}"
}

// The editor has to be wide enough that nothing wraps, with its cursor on a blank line at the end.
fn check_printout(edit editor: Desk) -> Text {
  frame = editor.frame()
  screen = frame.text()
  var expected: List<Text> = [screen.lines()[0]]
  for at, row in styled_page_of(frame) {
    expected.push(screen.lines()[at + 1])
    if row.any(run => run.style.underline) { expected.push(underlines_of(row)) }
  }

  printed = printout.text(editor.state.poem)
  expect printed.lines().map(row => "{row}") == expected
  printed
}

test "a printed poem has the editor's rows and underlines, and the model's margin" (
  items: Items,
  shape: Shape,
  steps: Steps,
) {
  var poem = Poem { items, shape, corrections: [] }
  var editor = desk_with(poem, 100)
  for step in steps { take_step(edit editor, edit poem, step) }
  check_margins(check_printout(edit editor), poem)
}

test "a busy poem prints as the editor shows it" {
  seed = each(0..24)
  poem = if each(true, false) { metered_poem(seed) } else { busy_poem(u64(seed)) }
  var editor = desk_with(poem, 100)
  check_margins(check_printout(edit editor), poem)
}

test "odd characters print as the editor draws them" {
  odd = each("\t", "\x1b[1m", "\u{ad}", "\u{301}", "\u{200b}", "\u{202e}", "\u{2028}", "👩‍🌾", "77")
  var editor = Desk("{odd}a{odd}wake {odd} fire\n# {odd}!\n", "x; iambic 2")
  _ = check_printout(edit editor)
}

test "a guess is marked in print in just the columns that the editor underlines" {
  word = each("7", "77", "月", "%", "to\u{ad}ves", "to\u{2060}ves", "to\u{301}ves", "tove’s", "का")
  before = each("", "\t", "👩‍🌾 ", "\u{200b}", "day-")
  var editor = Desk("{before}{word}, the {word}\n# {word}\n")
  expect check_printout(edit editor).lines().count(row => row.contains("~")) == 1
}

test "a printed margin is as wide as the editor's, which has room for the next line" {
  var editor = Desk("day\n", "x; 1 100")
  expect check_printout(edit editor).ends_with("\n✓   1/1    A    │ day\n")
}
