// The part of the screen that shows the poem, with the stresses above it and the margin beside it.
import extra/tui { Frame, Run, Style }
import ./draft { Cursor, Draft }
import ./form { Slot }
import ./layout { Cell, Row }
import ./looks
import ./margin { Margin }
import ./scansion

// A line of the text, and one of the rows that it wraps to.
type Place = (Size, Size)

// `top` is the first row in view. `goal_column` is where a run of Up and Down keys began.
pub type Sheet {
  columns: Int = 1,
  height: Size = 0,
  top: Place = (0, 0),
  goal_column: Size? = none,
}

pub fn Sheet.new() -> Sheet { Sheet {} }

fn Sheet.rows_of(self, poem: Draft, line: Size) -> List<Row> {
  layout.rows(poem.scanned.lines[line].text, poem.scanned.verse_on(line), @columns)
}

// Verse has its marks above it. So does the last line, so that it doesn't jump at its first letter.
fn row_height(poem: Draft, line: Size) -> Size {
  if poem.scanned.lines[line].is_verse or line == poem.scanned.lines.size - 1 { 2 } else { 1 }
}

// Returns the cursor's row, and its column.
fn Sheet.locate_cursor(self, poem: Draft) -> (Place, Size) {
  cursor = poem.cursor()
  (row, column) = layout.locate(@rows_of(poem, cursor.line), cursor.offset)
  ((cursor.line, row), column)
}

// Returns the row that's at the top when this one is at the bottom.
fn Sheet.top_for(self, poem: Draft, bottom: Place) -> Place {
  var line = bottom.0, rows = bottom.1 + 1, room: Int = @height, top = bottom
  loop {
    shown = min(rows, room / row_height(poem, line))
    if shown > 0 { top = (line, rows - shown) }
    if shown < rows or line == 0 { return top }
    room -= shown * row_height(poem, line)
    line -= 1
    rows = @rows_of(poem, line).size
  }
}

// Takes this size, and scrolls to keep the cursor in view with no room wasted below the poem.
pub fn Sheet.arrange(edit self, poem: Draft, columns: Size, height: Size) {
  (@columns, @height) = (columns - Margin(poem).width(), height)
  (cursor, _) = @locate_cursor(poem)
  last = poem.scanned.lines.size - 1
  lowest = @top_for(poem, (last, @rows_of(poem, last).size - 1))
  highest = @top_for(poem, cursor)
  if @top > lowest { @top = lowest }
  if @top > cursor { @top = cursor }
  if @top < highest { @top = highest }
}

// Applies a key or a paste, and returns false if it isn't one for moving or editing.
pub fn Sheet.handle_event(edit self, edit poem: Draft, event: tui.Event) -> Bool {
  match event {
    :key(:up, :plain) | :key(:char('p'), :ctrl) => @move_cursor(edit poem, -1)
    :key(:down, :plain) | :key(:char('n'), :ctrl) => @move_cursor(edit poem, 1)
    :key(:page_up, :plain) => @move_cursor(edit poem, -@height / 2)
    :key(:page_down, :plain) => @move_cursor(edit poem, @height / 2)
    else => {
      @goal_column = none
      return poem.handle_event(event)
    }
  }

  true
}

// Moves the cursor down by this many rows, and stops at either end of the poem.
fn Sheet.move_cursor(edit self, edit poem: Draft, distance: Int) {
  (start, column) = @locate_cursor(poem)
  var line = start.0, row = start.1 + distance, rows = @rows_of(poem, start.0)
  while row < 0 and line > 0 {
    line -= 1
    rows = @rows_of(poem, line)
    row += rows.size
  }

  while row >= rows.size and line + 1 < poem.scanned.lines.size {
    row -= rows.size
    line += 1
    rows = @rows_of(poem, line)
  }

  goal = @goal_column else column
  @goal_column = goal
  poem.move_to(Cursor { line, offset: layout.offset_at(rows[row.clamp(0, rows.size - 1)], goal) })
}

pub fn Sheet.draw(self, poem: Draft, edit frame: Frame) {
  gutter = Margin(poem)
  left = gutter.width()
  for y in 0..frame.rows { frame.put_row(0, y, gutter.beside_blank(Slot {})) }

  (cursor, cursor_column) = @locate_cursor(poem)
  var y = -1
  for line in @top.0..poem.scanned.lines.size {
    for index, row in @rows_of(poem, line) {
      if (line, index) < @top { continue }
      y += row_height(poem, line)
      if y >= frame.rows { return }
      if index == 0 { frame.put_row(0, y, margin_runs(gutter, poem, line)) }
      draw_row(poem, line, row, left, y, edit frame)
      if (line, index) == cursor { frame.cursor = (left + cursor_column, y) }
    }
  }
}

fn margin_runs(gutter: Margin, poem: Draft, line: Size) -> List<Run> {
  if poem.scanned.verse_on(line) is some(verse) { return gutter.beside_verse(verse) }
  text_line = poem.scanned.lines[line]
  is_being_written = line == poem.cursor().line and not scansion.is_note(text_line.text)
  slot = if is_being_written { poem.shape.slot(text_line.verses_before) } else { Slot {} }
  gutter.beside_blank(slot, poem.scanned.cue_for(slot))
}

pub fn style_of(poem: Draft, line: Size, cell: Cell) -> Style {
  if cell.word is some(word) and poem.scanned.verse_on(line) is some(verse) {
    return looks.of_source(verse.line.words[word].entry.source)
  }

  if scansion.is_note(poem.scanned.lines[line].text) { looks.quiet } else { looks.plain }
}

// Draws the row at `y`, and its marks in the row above.
pub fn draw_row(poem: Draft, line: Size, row: Row, left: Int, y: Int, edit frame: Frame) {
  var x = left
  for cell in row {
    style = style_of(poem, line, cell)
    frame.put(x, y, cell.text, style)
    if cell.mark is some(mark) {
      frame.put(x, y - 1, mark.symbol, Style {
        color: style.color,
        bold: mark is :stressed | :off_beat,
        dim: mark is :unstressed,
      })
    }

    x += cell.width
  }
}
