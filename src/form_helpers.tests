// How the tests make a form, and pick one from the list.
import ./form { Form }
import ./keyboard { ctrl_f, down, home_key }

pub fn form_of(definition: Str) -> Form {
  Form.read(definition) else panic("{definition} isn't a form")
}

pub fn built_in_form(name: Str) -> Form {
  form.built_in_named(name) else panic("{name} isn't built in")
}

// The keys that open the list and choose this form. `others` names the rows that follow the
// built-in ones.
pub fn pick_form(name: Str, others: [Str] = []) -> Text {
  names = form.built_in.map(shape => shape.name) + others.map(other => "{other}")
  row = names.find(name) else panic("{name} isn't listed")
  "{ctrl_f}{home_key}{down.repeat(row)}\r"
}
