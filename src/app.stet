// All of the editor's state. There are no ports here.
import extra/tui
import ./draft { Draft }
import ./form { Form }
import ./kept_forms { KeptForms, is_poem_only }
import ./lexicon { Source }
import ./notebook { Change, Notebook }
import ./sheet { Sheet }

// `warnings` say what the last save couldn't do, and it `has_conflict` if it found that something
// else had changed the poem's file. `unsaved` has the changes that aren't yet in the notebook's
// file.
pub type App {
  pub readonly poem: Draft,
  pub page: Sheet = Sheet(),
  pub dialog: Dialog? = none,
  pub warnings: List<Text> = [],
  pub has_conflict: Bool = false,
  pub readonly book: Notebook,
  pub readonly unsaved: List<Change> = [],
  kept_forms: KeptForms,
}
  // The poem is always measured by the corrections that are in her notebook.
  claim @poem.corrections == @book.corrections
  // A form that only the poem has is already kept, so picking another can't lose it.
  claim not is_poem_only(@poem.shape, @book) or @kept_forms.has(@poem.shape)

pub type Dialog = correction(WordFields) | forms(selected: Size) | definition(FormFields) | help

// What's been typed in a dialog so far.
pub data WordFields { word: Text, source: Source, respellings: Text }

pub data FormFields {
  name: Text = "",
  lengths: Text = "",
  pattern: Text = "",
  repeats: Bool = false,
}

pub fn App.new(text: Str, take shape: Form, take book: Notebook) -> App {
  var kept_forms = KeptForms()
  kept_forms.note(shape, book)
  App { poem: Draft(text, shape, book.corrections), book, kept_forms }
}

pub fn App.note_key(edit self, event: tui.Event) { @poem.note_key(event) }

// Applies a key or a paste, and returns false if it isn't one for moving or editing.
pub fn App.handle_event(edit self, event: tui.Event) -> Bool {
  @page.handle_event(edit @poem, event)
}

// The forms that she can pick from.
pub fn App.forms(self) -> List<Form> {
  claim result.has(@poem.shape)
  claim every shape: Form {
    if not is_poem_only(shape, @book) or @kept_forms.has(shape) { result.has(shape) }
  }

  @kept_forms.listed_with(@book)
}

pub fn App.set_form(edit self, take shape: Form) {
  // She can go back to the form that the poem had.
  claim @forms().has(old @poem.shape)

  @poem.set_form(shape)
  @kept_forms.note(@poem.shape, @book)
}

// Adds the form to her notebook and gives it to the poem, in one step. So neither it nor one that
// it replaces is ever a form that only the poem has.
pub fn App.define_form(edit self, take shape: Form) {
  claim @poem.shape == old shape and @book.forms.has(old shape)
  claim @unsaved == old @unsaved + [Change.define_form(old shape)]

  // She can go back to the form that the poem had, unless she has just replaced it.
  claim @forms().has(old @poem.shape)
    or ((old @book).forms.has(old @poem.shape) and old @poem.shape.name == (old shape).name)

  change = Change.define_form(shape)
  @book.apply(change)
  @unsaved.push(change)
  @poem.set_form(shape)
}

pub fn App.change_notebook(edit self, take change: Change) {
  claim if old change is :correct(word, hers) { @poem.corrections.get(lexicon.key(word)) == hers }

  // It waits to be saved, behind those that were already waiting.
  claim @unsaved == old @unsaved + [old change]

  @book.apply(change)
  @poem.set_corrections(@book.corrections)
  @unsaved.push(change)
  @kept_forms.note(@poem.shape, @book)
}

// For when the notebook has no file, so that what's here is the only copy.
pub fn App.mark_notebook_unsaved(edit self) { @unsaved = @book.as_changes() }

// Takes the notebook from its file, which has to have all of our changes in it by now.
pub fn App.adopt_saved(edit self, take saved: Notebook) {
  if saved.corrections != @book.corrections { @poem.set_corrections(saved.corrections) }
  @book = saved
  @unsaved.clear()
  @kept_forms.note(@poem.shape, @book)
}
