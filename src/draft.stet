// The poem as it's being written, with its measurements.
import extra/tui { Editor }
import ./cut { Cut }
import ./form { Form }
import ./lexicon { Corrections, Entry }
import ./scansion { Scansion }
import ./sound { Pronunciation }

// The scansion is frozen because the whole state is copied for each key.
pub type Draft {
  editor: Editor,
  last_cut: Cut = Cut(),
  pub readonly text: Text,
  pub readonly shape: Form,
  pub readonly corrections: Corrections,
  pub readonly scanned: Frozen<Scansion>,
}
  // The margin is never out of date, whether it's the text, the form or a correction that changed.
  claim @scanned == Frozen.of(scansion.scan(@text, @shape, @corrections))
  // What's measured and saved is what she has typed.
  claim @text == @editor.text()

fn scan(text: Str, shape: Form, corrections: Corrections) -> Frozen<Scansion> {
  Frozen.of(scansion.scan(text, shape, corrections))
}

pub fn Draft.new(text: Str, take shape: Form, take corrections: Corrections) -> Draft {
  claim result.text == text and result.shape == old shape and result.corrections == old corrections

  scanned = scan(text, shape, corrections)
  Draft { editor: Editor.with_text(text, []), text, shape, corrections, scanned }
}

pub fn Draft.set_form(edit self, take shape: Form) {
  claim @shape == old shape and @text == old @text and @corrections == old @corrections

  @shape = shape
  @scanned = scan(@text, @shape, @corrections)
}

pub fn Draft.set_corrections(edit self, take corrections: Corrections) {
  claim @corrections == old corrections and @text == old @text and @shape == old @shape

  @corrections = corrections
  @scanned = scan(@text, @shape, @corrections)
}

// This has to hear of every key, even one that goes elsewhere.
pub fn Draft.note_key(edit self, event: tui.Event) { @last_cut.note_key(event) }

// Applies a key or a paste, and returns false if it isn't one for editing.
pub fn Draft.handle_event(edit self, event: tui.Event) -> Bool {
  match event {
    :key(:enter, :plain) => _ = @editor.handle_event(:key(:enter, :shift))
    :key(:char('z'), :ctrl) => _ = @editor.undo()
    :key(:char('r'), :ctrl) => _ = @editor.redo()
    :key(:char('y'), :ctrl) => @last_cut.put_back(edit @editor)
    _ if cut.side_of(event) is some(side) => @last_cut.add(edit @editor, event, side)
    else => if not @editor.handle_event(event) { return false }
  }

  edited = @editor.text()
  if edited != @text {
    @text = edited
    @scanned = scan(@text, @shape, @corrections)
  }

  true
}

// A line of the text, and a byte offset in it.
pub data Cursor { line: Size, offset: Size }

pub fn Draft.cursor(self) -> Cursor {
  line = @scanned.line_at(@editor.before_cursor.size)
  Cursor { line, offset: @editor.before_cursor.size - @scanned.lines[line].start }
}

pub fn Draft.move_to(edit self, cursor: Cursor) {
  @editor.set_cursor(@scanned.lines[cursor.line].start + cursor.offset)
}

// A word as it stands in the poem, and the pronunciation that its line is read with.
pub data ReadWord { written: Text, entry: Entry, said: Pronunciation }

// Between two words, this returns the one before the cursor.
pub fn Draft.word_at_cursor(self) -> ReadWord? {
  cursor = @cursor()
  verse = try @scanned.verse_on(cursor.line)
  at = verse.line.words.find_last_where(word => word.start <= cursor.offset) else 0
  word = verse.line.words[at]
  written = @scanned.lines[cursor.line].text[word.start..word.end]
  ReadWord { written, entry: word.entry, said: verse.line.reading[at] }
}

test "undo and redo are measured like any other change" {
  var draft = Draft("fire", form.free_verse, Map())
  expect draft.handle_event(:paste("\rice")) and draft.scanned.verses.size == 2
  expect draft.cursor() == Cursor { line: 1, offset: 3 }
  expect draft.handle_event(:key(:char('z'), :ctrl)) and draft.scanned.verses.size == 1
  expect draft.handle_event(:key(:char('r'), :ctrl)) and draft.text == "fire\nice"
}
