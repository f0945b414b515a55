// What the poet has taught the editor, which holds for all of her poems.
import io
import json { Json }
import settings
import ./form { Form }
import ./lexicon { Corrections }
import ./sound { Pronunciations }

pub data Notebook { corrections: Corrections = Map(), forms: List<Form> = [] }

pub Notebook is Json { is_saved = true }

// Words are given as they're written in the poem.
pub type Change =
  | correct(word: Text, Pronunciations)
  | forget(word: Text)
  | define_form(Form)
  | remove_form(name: Text)

pub fn Change.describe(self) -> Text {
  match self {
    :correct(word, hers) => "{word}: {sound.format_all(hers)}"
    :forget(word) => "{word}: forget the correction"
    :define_form(shape) => "{shape}"
    :remove_form(name) => "{name}: remove the form"
  }
}

pub fn Notebook.apply(edit self, change: Change) {
  claim if change is :correct(word, hers) { @corrections.get(lexicon.key(word)) == hers }

  claim if change is :define_form(shape) {
    @forms.has(shape) and every own in old @forms { own.name == shape.name or @forms.has(own) }
  }

  // No other word's correction is ever disturbed.
  claim every other: Text {
    (change is :correct(word, _) | :forget(word) and other == lexicon.key(word))
      or @corrections.get(other) == (old @corrections).get(other)
  }

  match change {
    :correct(word, hers) => @corrections[lexicon.key(word)] = hers
    :forget(word) => _ = @corrections.swap_remove(lexicon.key(word))
    :define_form(shape) => @forms = @forms.filter(own => own.name != shape.name) + [shape]
    :remove_form(name) => @forms.retain(own => own.name != name)
  }
}

// The changes that would make this notebook from an empty one.
pub fn Notebook.as_changes(self) -> List<Change> {
  @corrections.map((word, hers) => Change.correct(word, hers))
    + @forms.map(shape => Change.define_form(shape))
}

pub fn find_folder() -> Path {
  settings.path("XDG_DATA_HOME/verse")
    else settings.path("HOME/.local/share/verse")
    else fail settings.invalid("HOME", "it isn't set")
}

pub fn file_in(folder: Path) -> Path { "{folder}/notebook.json" }

pub fn load(folder: Path) -> Notebook {
  saved = io.read(file_in(folder)) catch io.Error { reason: :missing, .. } { return Notebook {} }
  decode(saved)
}

// A word may have been saved in a spelling that isn't its key, by hand or by an earlier release.
fn decode(saved: [u8]) -> Notebook {
  book = json.decode_saved<Notebook>(saved)
  corrections = Map.of_pairs(book.corrections.map((word, hers) => (lexicon.key(word), hers)))
  Notebook { corrections, forms: book.forms }
}

// Makes the changes to what the file holds now, so that those from another window are kept.
pub fn save(folder: Path, changes: [Change]) {
  io.make_private_folders(folder)
  io.update(file_in(folder), wait: 1s, contents => {
    var book = if contents is some(saved) { decode(saved) } else { Notebook {} }
    for change in changes { book.apply(change) }
    (json.pretty(json.encode(book)) + "\n").into_bytes()
  })
}
