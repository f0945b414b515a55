// The dialog in which the poet corrects a word's pronunciation.
import extra/term_ui as ui
import extra/tui { Run }
import ./app { App, WordFields }
import ./layout { Mark }
import ./looks
import ./sound { Pronunciation }
import ./word_list

const vowels_per_row = 7
const sample_count = 4

// The listed words, by their usual rhymes.
const words_by_rhyme: Map<Text, List<Text>> =
  word_list.words.keys().group_by(word => word_list.words[word][0].rhyme())

// Does nothing if the cursor's line has no words.
pub fn open(edit state: App) {
  word = state.poem.word_at_cursor() else return
  respellings = sound.format_all(word.entry.pronunciations)
  state.dialog =
    :correction(WordFields { word: word.written, source: word.entry.source, respellings })
}

pub fn show(edit state: App, take fields: WordFields) {
  ui.dialog("correction", "How do you say “{fields.word}”?", width: :fixed(74), () => {
    ui.styled_text([
      Run { text: "Its pronunciation so far is " },
      Run { text: fields.source.label, style: looks.of_source(fields.source) },
      Run { text: "." },
    ])

    is_entered = ui.text_input("respellings", edit fields.respellings)
    state.dialog = :correction(fields)
    preview(fields.respellings)
    ui.separator()
    key()

    if is_entered { accept(edit state, fields) }
    if ui.is_pressed(:escape, help: "cancel") { state.dialog = none }
    if fields.source is :corrected
        and ui.is_pressed(:char('x'), mods: :ctrl, help: "forget my correction") {
      state.change_notebook(:forget(fields.word))
      state.dialog = none
    }

    ui.key_help()
  })
}

fn accept(edit state: App, fields: WordFields) {
  // The preview already says what's wrong.
  hers = sound.parse_all(fields.respellings) catch _ { return }
  state.change_notebook(:correct(fields.word, hers))
  state.dialog = none
}

// Shows what the typing means, so that she can check it by ear.
fn preview(respellings: Str) {
  all = sound.parse_all(respellings) catch problem {
    return ui.text(problem.message(), style: looks.bad)
  }

  for said in all { ui.label(describe(said), style: looks.quiet) }
}

fn describe(said: Pronunciation) -> Text {
  marks = said.syllables.map(syllable => Mark.over(syllable).symbol).join(" ")
  about = "{said.count().with_noun("syllable", "syllables")}  {marks}"
  samples = words_by_rhyme.get(said.rhyme()) else return about
  "{about}  rhymes with {samples.first_items(sample_count).join(", ")}"
}

fn key() {
  ui.text(
    "Spell it as it sounds, with hyphens between syllables and stresses in CAPITALS, "
      + "and press Enter. You can give several ways: FY-er, FYR"
  )
  examples = sound.vowels.filter_map(vowel => (vowel.spelling, try vowel.example))
  for row in examples.chunks(vowels_per_row) {
    ui.styled_text(row.flat_map(((spelling, example)) => [
      Run { text: spelling.pad_end(4), style: looks.strong },
      Run { text: example.pad_end(6), style: looks.quiet },
    ]))
  }

  ui.styled_text([
    Run { text: "th  ", style: looks.strong },
    Run { text: "breath  ", style: looks.quiet },
    Run { text: "dh  ", style: looks.strong },
    Run { text: "breathe  (between two vowels, either will do)", style: looks.quiet },
  ])
}
