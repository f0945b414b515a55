// Puts a line together with its margin beside it and its marks above it. The screen and the
// printout both draw with this, so that the two agree.
import extra/tui { Frame, Run, Style }
import ./draft { Draft }
import ./form { Slot }
import ./layout { Cell, Row }
import ./looks
import ./margin { Margin }
import ./scansion

// Returns the rows that a line of the text wraps to.
pub fn rows(poem: Draft, line: Size, columns: Int) -> List<Row> {
  layout.rows(poem.scanned.lines[line].text, poem.scanned.verse_on(line), columns)
}

// Each row of verse has its marks above it.
pub const verse_height = 2

pub fn row_height(poem: Draft, line: Size) -> Size {
  if poem.scanned.lines[line].is_verse { verse_height } else { 1 }
}

pub fn style_of(poem: Draft, line: Size, cell: Cell) -> Style {
  if cell.word is some(word) and poem.scanned.verse_on(line) is some(verse) {
    return looks.of_source(verse.line.words[word].entry.source)
  }

  if scansion.is_note(poem.scanned.lines[line].text) { looks.quiet } else { looks.plain }
}

// Draws the rows of one poem. Its words begin at the column `left`.
pub type Typesetter {
  pub readonly poem: read Draft,
  pub readonly left: Size,
  gutter: Margin,
  empty_margin: List<Run>,
}

pub fn Typesetter.new(poem: Draft) -> Typesetter {
  gutter = Margin(poem)
  Typesetter { poem, left: gutter.width(), gutter, empty_margin: gutter.beside_blank(Slot {}) }
}

// Draws an empty margin all the way down, for the rows to be drawn over.
pub fn Typesetter.draw_rule(self, edit frame: Frame) {
  for y in 0..frame.rows { frame.put_row(0, y, @empty_margin) }
}

// Draws the line's row of this index at `y`, and its marks in the row above. The margin of a line
// of verse is beside its first row.
pub fn Typesetter.draw_row(self, line: Size, index: Size, row: Row, y: Int, edit frame: Frame) {
  if index == 0 and @poem.scanned.verse_on(line) is some(verse) {
    frame.put_row(0, y, @gutter.beside_verse(verse))
  }

  var x: Int = @left
  for cell in row {
    style = style_of(@poem, line, cell)
    frame.put(x, y, cell.text, style)
    if cell.mark is some(mark) {
      frame.put(x, y - 1, mark.symbol, Style {
        color: style.color,
        bold: mark is :stressed | :off_beat,
        dim: mark is :unstressed,
      })
    }

    x += cell.width
  }
}

// Shows what the form will ask of a line, unless it's already verse or a note.
pub fn Typesetter.draw_cue(self, line: Size, y: Int, edit frame: Frame) {
  text_line = @poem.scanned.lines[line]
  if text_line.is_verse or scansion.is_note(text_line.text) { return }
  slot = @poem.shape.slot(text_line.verses_before)
  frame.put_row(0, y, @gutter.beside_blank(slot, @poem.scanned.cue_for(slot)))
}
