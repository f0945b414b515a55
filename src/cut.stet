// The text that Ctrl-Y puts back. An Editor remembers only what its latest key cut, so the cuts
// that she makes one straight after another are added up here.
import extra/tui { Editor }

pub type Cut { text: Text = "", is_growing: Bool = false }

pub fn Cut.new() -> Cut { Cut {} }

pub type Side = before_cursor | after_cursor

// This is none for a key that isn't for cutting.
pub fn side_of(event: tui.Event) -> Side? {
  match event {
    :key(:char('u' | 'w'), :ctrl) | :key(:backspace, :alt | :ctrl) => :before_cursor
    :key(:char('k'), :ctrl) | :key(:char('d'), :alt) => :after_cursor
    else => none
  }
}

// After any other key, the next cut starts afresh.
pub fn Cut.note_key(edit self, event: tui.Event) {
  if side_of(event) is none { @is_growing = false }
}

// Applies a key that cuts on this side of the cursor.
pub fn Cut.add(edit self, edit editor: Editor, event: tui.Event, side: Side) {
  (whole, at) = (editor.text(), editor.before_cursor.size)
  _ = editor.handle_event(event)
  size = whole.size - editor.text().size
  if size == 0 { return }
  if not @is_growing { self = Cut { is_growing: true } }
  match side {
    :before_cursor => @text.insert(0, whole[at - size..at])
    :after_cursor => @text.add(whole[at..at + size])
  }
}

// It's an undo step of its own.
pub fn Cut.put_back(self, edit editor: Editor) {
  at = editor.before_cursor.size
  editor.end_undo_step()
  _ = editor.replace(at, at, @text)
  editor.end_undo_step()
}
