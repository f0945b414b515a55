// All of the editor's state. There are no ports here.
import ./draft { Draft }
import ./form { Form }
import ./lexicon { Source }
import ./notebook { Change, Notebook }
import ./sheet { Sheet }

// `warning` says what couldn't be saved.
pub type App {
  pub poem: Draft,
  pub page: Sheet = Sheet(),
  pub dialog: Dialog? = none,
  pub warning: Text? = none,
  pub readonly book: Notebook,
}

pub type Dialog = correction(WordFields)

// What's been typed in a dialog so far.
pub data WordFields { word: Text, source: Source, respellings: Text }

pub fn App.new(text: Str, take shape: Form, take book: Notebook) -> App {
  App { poem: Draft(text, shape, book.corrections), book }
}

pub fn App.change_notebook(edit self, take change: Change) {
  @book.apply(change)
  @poem.set_corrections(@book.corrections)
}
