// The part of the screen that shows the poem. It scrolls, and moves the cursor from row to row.
import extra/tui { Frame }
import ./draft { Cursor, Draft }
import ./layout { Row }
import ./margin { Margin }
import ./typeset { Typesetter }

// A line of the text, and one of the rows that it wraps to.
type Place = (Size, Size)

// `top` is the first row in view. `goal_column` is where a run of Up and Down keys began.
pub type Sheet {
  columns: Int = 1,
  height: Size = 0,
  top: Place = (0, 0),
  goal_column: Size? = none,
}

pub fn Sheet.new() -> Sheet { Sheet {} }

fn Sheet.rows_of(self, poem: Draft, line: Size) -> List<Row> { typeset.rows(poem, line, @columns) }

// The last line always has room for marks, so that it doesn't jump at its first letter.
fn row_height(poem: Draft, line: Size) -> Size {
  if line == poem.scanned.lines.size - 1 {
    typeset.verse_height
  } else {
    typeset.row_height(poem, line)
  }
}

// Returns the cursor's row, and its column.
fn Sheet.locate_cursor(self, poem: Draft) -> (Place, Size) {
  cursor = poem.cursor()
  (row, column) = layout.locate(@rows_of(poem, cursor.line), cursor.offset)
  ((cursor.line, row), column)
}

// Returns the row that's at the top when this one is at the bottom.
fn Sheet.top_for(self, poem: Draft, bottom: Place) -> Place {
  var line = bottom.0, rows = bottom.1 + 1, room: Int = @height, top = bottom
  loop {
    shown = min(rows, room / row_height(poem, line))
    if shown > 0 { top = (line, rows - shown) }
    if shown < rows or line == 0 { return top }
    room -= shown * row_height(poem, line)
    line -= 1
    rows = @rows_of(poem, line).size
  }
}

// Takes this size, and scrolls to keep the cursor in view with no room wasted below the poem.
pub fn Sheet.arrange(edit self, poem: Draft, columns: Size, height: Size) {
  (@columns, @height) = (columns - Margin(poem).width(), height)
  (cursor, _) = @locate_cursor(poem)
  last = poem.scanned.lines.size - 1
  lowest = @top_for(poem, (last, @rows_of(poem, last).size - 1))
  highest = @top_for(poem, cursor)
  if @top > lowest { @top = lowest }
  if @top > cursor { @top = cursor }
  if @top < highest { @top = highest }
}

// Applies a key or a paste, and returns false if it isn't one for moving or editing.
pub fn Sheet.handle_event(edit self, edit poem: Draft, event: tui.Event) -> Bool {
  match event {
    :key(:up, :plain) | :key(:char('p'), :ctrl) => @move_cursor(edit poem, -1)
    :key(:down, :plain) | :key(:char('n'), :ctrl) => @move_cursor(edit poem, 1)
    :key(:page_up, :plain) => @move_cursor(edit poem, -@height / 2)
    :key(:page_down, :plain) => @move_cursor(edit poem, @height / 2)
    else => {
      @goal_column = none
      return poem.handle_event(event)
    }
  }

  true
}

// Moves the cursor down by this many rows, and stops at either end of the poem.
fn Sheet.move_cursor(edit self, edit poem: Draft, distance: Int) {
  (start, column) = @locate_cursor(poem)
  var line = start.0, row = start.1 + distance, rows = @rows_of(poem, start.0)
  while row < 0 and line > 0 {
    line -= 1
    rows = @rows_of(poem, line)
    row += rows.size
  }

  while row >= rows.size and line + 1 < poem.scanned.lines.size {
    row -= rows.size
    line += 1
    rows = @rows_of(poem, line)
  }

  goal = @goal_column else column
  @goal_column = goal
  poem.move_to(Cursor { line, offset: layout.offset_at(rows[row.clamp(0, rows.size - 1)], goal) })
}

pub fn Sheet.draw(self, poem: Draft, edit frame: Frame) {
  setter = Typesetter(poem)
  setter.draw_rule(edit frame)

  (cursor, cursor_column) = @locate_cursor(poem)
  var y = -1
  for line in @top.0..poem.scanned.lines.size {
    for index, row in @rows_of(poem, line) {
      if (line, index) < @top { continue }
      y += row_height(poem, line)
      if y >= frame.rows { return }
      if (line, index) == (cursor.0, 0) { setter.draw_cue(line, y, edit frame) }
      setter.draw_row(line, index, row, y, edit frame)
      if (line, index) == cursor { frame.cursor = (setter.left + cursor_column, y) }
    }
  }
}
