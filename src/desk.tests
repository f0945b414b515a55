// Runs the view with no terminal, for the tests of each part of the screen.
import extra/term_ui as ui
import extra/tui { Frame }
import ./app { App }
import ./form_helpers { form_of }
import ./notebook { Notebook }
import ./read_back { beside }
import ./view

pub data Desk { state: App, session: ui.Session }

pub fn Desk.new(text: Str = "", shape: Str = "free verse", size: (Int, Int) = (80, 24)) -> Desk {
  state = App(text, form_of(shape), Notebook {})
  var desk = Desk { state, session: ui.Session.new(size) }
  _ = desk.frame()
  desk
}

pub fn Desk.frame(edit self) -> Frame {
  @session.render((edit provider) => with ui.View = edit provider { view.show(edit @state) })
}

// Types the keys, and returns the text on the screen.
pub fn Desk.press(edit self, keys: Str) -> Text {
  @session.send_keys(keys)
  @frame().text()
}

pub fn Desk.underlined(edit self) -> List<Text> {
  @frame().runs().flat_map(row => row.filter(run => run.style.underline).map(run => run.text))
}

// The margin of a poem's one line.
pub fn margin_alone(text: Str, lengths: Str) -> Text {
  var editor = Desk(text, "x; {lengths}")
  beside(editor.press(""), text)
}
