// The poem with its margin, as plain text. It's typeset as the screen is, and adds only a row that
// stands for the underlines.
import unicode
import extra/tui { Frame }
import ./draft { Draft }
import ./layout { Row }
import ./looks
import ./status
import ./typeset { Typesetter }

// A window so wide that nothing wraps or is shortened.
const any_width = Size.largest()

// Returns the top row, and then the poem down to its last line that isn't blank.
pub fn text(poem: Draft) -> Text {
  var printed = "{status.about_poem(poem, any_width)}\n"
  last =
    poem.scanned.lines.find_last_where(line => unicode.trim(line.text) != "") else return printed
  setter = Typesetter(poem)
  for line in 0..=last {
    drawn = draw_line(setter, line).text()
    for row in drawn.lines() { printed.add("{without_end_spaces(row)}\n") }
  }

  printed
}

// Returns a frame that's just large enough for the line, with any underlines in a row below it.
fn draw_line(setter: Typesetter, line: Size) -> Frame {
  [row] = typeset.rows(setter.poem, line, any_width) else panic("the line wrapped")
  height = typeset.row_height(setter.poem, line)
  below = underlines(setter.poem, line, row)
  width = setter.left + row.sum(cell => cell.width)
  var frame = Frame.new((width, if below is none { height } else { height + 1 }))
  setter.draw_rule(edit frame)
  setter.draw_row(line, 0, row, height - 1, edit frame)
  if below is some(tildes) { frame.put(setter.left, height, tildes, looks.plain) }
  frame
}

// Plain text can't be underlined, so this has a tilde for each column that would be. It's none if
// the row has nothing underlined.
fn underlines(poem: Draft, line: Size, row: Row) -> Text? {
  var tildes = "", column: Size = 0, has_underline = false
  for cell in row {
    if typeset.style_of(poem, line, cell).underline {
      // A character with no width has a cell, but nothing is drawn in it.
      tildes.add(" ".repeat(column - tildes.size) + "~".repeat(tui.display_width(cell.text)))
      has_underline = true
    }

    column += cell.width
  }

  if has_underline { tildes } else { none }
}

// A no-break space counts too.
fn without_end_spaces(row: Str) -> Str {
  unicode.split_suffix_where(row, char => char.is_space()).0
}
