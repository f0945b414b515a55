// The forms that are "only in this poem". Once the poem has had one, it's kept until she quits, so
// that she can pick another and still go back.
import ./form { Form }
import ./notebook { Notebook }

pub type KeptForms { forms: List<Form> = [] }

pub fn KeptForms.new() -> KeptForms { KeptForms {} }

pub fn is_poem_only(shape: Form, book: Notebook) -> Bool {
  not form.built_in.has(shape) and not book.forms.has(shape)
}

// Keeps the poem's form if nothing else has it. That can come about by a change to either.
pub fn KeptForms.note(edit self, poem_form: Form, book: Notebook) {
  if is_poem_only(poem_form, book) { @forms.push_unique(poem_form) }
}

pub spec fn KeptForms.has(self, shape: Form) -> Bool { @forms.has(shape) }

// The whole list, in the order that she sees. A kept form that has since gone into her notebook is
// listed just there.
pub fn KeptForms.listed_with(self, book: Notebook) -> List<Form> {
  claim every shape: Form {
    result.has(shape) == (not is_poem_only(shape, book) or @has(shape))
  }

  form.built_in + book.forms + @forms.filter(shape => is_poem_only(shape, book))
}
