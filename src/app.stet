// All of the editor's state. There are no ports here.
import ./draft { Draft }
import ./form { Form }
import ./lexicon { Source }
import ./notebook { Change, Notebook }
import ./sheet { Sheet }

// `warnings` say what couldn't be saved, and `unsaved` has the changes that aren't yet in the
// notebook's file.
pub type App {
  pub poem: Draft,
  pub page: Sheet = Sheet(),
  pub dialog: Dialog? = none,
  pub warnings: List<Text> = [],
  pub readonly book: Notebook,
  pub readonly unsaved: List<Change> = [],
}

pub type Dialog = correction(WordFields) | forms(selected: Size) | definition(FormFields) | help

// What's been typed in a dialog so far.
pub data WordFields { word: Text, source: Source, respellings: Text }

pub data FormFields {
  name: Text = "",
  lengths: Text = "",
  pattern: Text = "",
  repeats: Bool = false,
}

pub fn App.new(text: Str, take shape: Form, take book: Notebook) -> App {
  App { poem: Draft(text, shape, book.corrections), book }
}

pub fn App.change_notebook(edit self, take change: Change) {
  @book.apply(change)
  @poem.set_corrections(@book.corrections)
  @unsaved.push(change)
}

// Takes the notebook from its file, which has to have all of our changes in it by now.
pub fn App.adopt_saved(edit self, take saved: Notebook) {
  if saved.corrections != @book.corrections { @poem.set_corrections(saved.corrections) }
  @book = saved
  @unsaved.clear()
}
