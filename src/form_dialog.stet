// The dialogs in which the poet picks a form, or defines one.
import extra/term_ui as ui
import ./app { App, FormFields }
import ./form { Form }
import ./kept_forms { is_poem_only }
import ./looks
import ./meter { Meter }

const form_columns = [
  ui.TableColumn { title: "Form", width: :fixed(22) },
  ui.TableColumn { title: "Lengths", width: :fixed(19) },
  ui.TableColumn { title: "Rhymes" },
  ui.TableColumn { title: "Lines", width: :fixed(7) },
]

pub fn open(edit state: App) {
  at = state.forms().find(state.poem.shape) else panic("the poem's form isn't listed")
  state.dialog = :forms(at)
}

pub fn show_list(edit state: App, was_selected: Size) {
  forms = state.forms()
  ui.dialog("forms", "Choose a form", width: :fixed(80), height: :fixed(18), () => {
    selected = ui.table_list("list", form_columns, forms.size, was_selected, (row, column) => {
      ui.label(cells(forms[row])[column])
      if column == 0 and is_poem_only(forms[row], state.book) { ui.label("  only in this poem") }
    })

    state.dialog = :forms(selected)

    chosen = forms[selected]
    if ui.is_pressed(:enter, help: "choose") {
      state.set_form(chosen)
      state.dialog = none
    }

    if ui.is_pressed(:char('n'), help: "new") { state.dialog = :definition(FormFields {}) }
    if ui.is_pressed(:char('e'), help: "adapt") { state.dialog = :definition(fields_of(chosen)) }
    if state.book.forms.has(chosen) and ui.is_pressed(:delete, help: "remove") {
      state.change_notebook(:remove_form(chosen.name))
    }

    if ui.is_pressed(:escape, help: "cancel") { state.dialog = none }
    ui.key_help()
  })
}

fn cells(shape: Form) -> List<Text> {
  [shape.name, shape.lengths_text(), shape.pattern, line_count(shape)]
}

fn line_count(shape: Form) -> Text {
  count = shape.line_count()
  if count == 0 { "any" } else if shape.goes_on() { "{count}, {count * 2}…" } else { "{count}" }
}

fn fields_of(shape: Form) -> FormFields {
  name = if form.built_in_named(shape.name) is not none { "my {shape.name}" } else { shape.name }
  FormFields { name, lengths: shape.lengths_text(), pattern: shape.pattern, repeats: shape.repeats }
}

pub fn show_definition(edit state: App, take fields: FormFields) {
  ui.dialog("definition", "Define a form", width: :fixed(66), () => {
    entered = [
      input("Name", edit fields.name, "such as rondelet"),
      input("Lengths", edit fields.lengths, "5 7 5 in syllables, or iambic 4 3 in beats"),
      input("Rhymes", edit fields.pattern, "such as ABAB CC, or nothing"),
    ]

    ui.text("Meters: {Meter.all.map(each => each.name).join(", ")}.", style: looks.quiet)
    ui.text("X leaves a line free of rhyme.", style: looks.quiet)
    ui.checkbox("repeats", "Repeat it for each stanza (Space)", edit fields.repeats)
    state.dialog = :definition(fields)
    if check_and_preview(fields, state.book.forms) is some(shape)
        and (entered.has(true) or ui.is_pressed(:enter)) {
      state.define_form(shape)
      state.dialog = none
    }

    if ui.is_pressed(:escape) { state.dialog = none }
    ui.label("Tab next field   Enter save and use   Esc cancel", style: looks.quiet)
  })
}

// Returns true at Enter.
fn input(title: Str, edit value: Text, placeholder: Str) -> Bool {
  var is_entered = false
  ui.row(() => {
    ui.label(title, style: looks.strong, width: :fixed(11))
    is_entered = ui.text_input(title, edit value, placeholder)
  })

  is_entered
}

// Shows what the fields come to, and returns the form if they make one.
fn check_and_preview(fields: FormFields, own_forms: [Form]) -> Form? {
  shape = form.define_own(
    fields.name, fields.lengths, fields.pattern, fields.repeats,
  ) catch problem {
    ui.text(problem.message, style: looks.bad)
    return none
  }

  is_taken = own_forms.any(own => own.name == shape.name)
  ui.text(
    "Lines: {line_count(shape)}{if is_taken { "   This replaces your form of that name." } else { "" }}"
  )
  shape
}
