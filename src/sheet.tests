// These tests type whole poems, read the screen back, and compare it with the model.
import ./desk { Desk, clear, escape }
import ./model { Correction, Item, Poem, Shape }

// Has room for any of these poems.
const tall = 150

type Items = List<Item> where 3 <= it.size <= 12
type Step = correct(Correction) | forget(Correction) | add(Item)
type Steps = List<Step> where it.size <= 4

// The cursor is left on a blank line below the poem.
fn desk_with(poem: Poem, columns: Int) -> Desk {
  text = poem.items.map(item => "{item.written()}\n").join("")
  Desk(text, poem.shape.definition(), (columns, tall))
}

// Takes the step in the model, and by keys in the editor.
fn take_step(edit editor: Desk, edit poem: Poem, step: Step) {
  match step {
    :correct(correction) => {
      _ = editor.press("{correction.word}\t{clear}{correction.respellings}\r{clear}")
      poem.corrections.push_unique(correction)
    }
    :forget(correction) => {
      key = if poem.corrections.has(correction) { "\x18" } else { escape }
      _ = editor.press("{correction.word}\t{key}")
      _ = editor.press(clear)
      poem.corrections.retain(kept => kept != correction)
    }
    :add(item) => {
      _ = editor.press("{item.written()}\r")
      poem.items.push(item)
    }
  }
}

// The margins of the lines of verse, without their spaces.
fn margins(screen: Str) -> List<Text> {
  screen.lines().filter_map(row => {
    (margin, text) = row.cut_text("│")
    if (try text).is_blank() or margin.is_blank() { none } else { margin.replace(" ", "") }
  })
}

// Splits a margin such as "✓2/2?B?→A" into "✓2/2?B→A", and whether its letter has a question mark.
fn without_doubt(margin: Str) -> (Text, Bool) {
  plain = margin.replace("?→", "→").trim_suffix("?")
  ("{plain}", plain != margin)
}

fn check_margins(screen: Str, poem: Poem) {
  shown = margins(screen).map(margin => without_doubt(margin))
  expected = poem.measure()
  expect shown.map(((margin, _)) => margin) == expected.map(verse => verse.margin)

  has_guess = expected.any(verse => verse.words.any(word => poem.is_guess(word)))
  for at, verse in expected {
    if poem.is_guess(verse.words[verse.words.size - 1]) { expect shown[at].1 }
    if not has_guess { expect not shown[at].1 }
  }
}

test "a poem's margin agrees with the model as it's written and corrected" (
  items: Items,
  shape: Shape,
  steps: Steps,
) {
  var poem = Poem { items, shape, corrections: [] }
  var editor = desk_with(poem, 80)
  check_margins(editor.press(""), poem)
  for step in steps {
    take_step(edit editor, edit poem, step)
    check_margins(editor.press(""), poem)
  }
}

test "a long poem in a repeating form has letters past Z" {
  words: List<model.Sample> = [:day, :heard, :grey, :wind, :find, :me, :beard]
  items = List.filled_by(40, at => Item.one_word(words[at % words.size]))
  shape = Shape { lengths: [1, 2], pattern: [0, 1, 2, 1], repeats: true }
  poem = Poem { items, shape, corrections: [] }
  var editor = desk_with(poem, 80)
  check_margins(editor.press(""), poem)
  expect editor.press("").contains("→D2")
}

type Syllables = Int where 1 <= it <= 3

// Corrects the word to a sound that rhymes with no other.
fn check_plain_letters_stand(poem: Poem, guess: Str, syllables: Size) {
  var editor = desk_with(poem, 80)
  before = margins(editor.press(""))
  after = margins(editor.press("{guess}\t{clear}{"la-".repeat(syllables - 1)}ZOYB\r{clear}"))
  for at, margin in before {
    if not without_doubt(margin).1 {
      expect (at, after[at].contains("→")) == (at, margin.contains("→"))
    }
  }
}

test "correcting a guess doesn't make or mend a miss that had no question mark" (
  items: Items,
  shape: Shape,
  syllables: Syllables,
) {
  poem = Poem { items, shape, corrections: [] }
  guesses = Set.of(items.flat_map(item => item.words()).filter(word => poem.is_guess(word)))
  for guess in guesses { check_plain_letters_stand(poem, guess.written, syllables) }
}

test "a guessed count can keep two known words from rhyming" {
  var editor = Desk("7 beloved\nloved\n", "pair; 5 1; AB")
  expect margins(editor.press("")) == ["✓5/5?A?", "✓1/1B?"]
  expect margins(editor.press("7\t{clear}la-la-LA\r{clear}")) == ["✓5/5A", "✓1/1A→B"]
}
