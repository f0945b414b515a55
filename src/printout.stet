// The poem with its margin, as plain text. It's drawn by the code that draws the screen, so that
// the two agree.
import unicode
import extra/tui { Frame }
import ./draft { Draft }
import ./form { Slot }
import ./layout
import ./margin { Margin }
import ./sheet
import ./status

// A window so wide that nothing wraps or is shortened.
const any_width = Size.largest()

// Returns the top row, and then the poem down to its last line that isn't blank.
pub fn text(poem: Draft) -> Text {
  var printed = "{status.about_poem(poem, any_width)}\n"
  last =
    poem.scanned.lines.find_last_where(line => unicode.trim(line.text) != "") else return printed
  gutter = Margin(poem)
  for line in 0..=last {
    drawn = draw_line(gutter, poem, line).text()
    for row in drawn.lines() { printed.add("{without_end_spaces(row)}\n") }
  }

  printed
}

// Returns a frame that's just large enough for the line, with its marks above it if it's verse.
fn draw_line(gutter: Margin, poem: Draft, line: Size) -> Frame {
  verse = poem.scanned.verse_on(line)
  [row] =
    layout.rows(poem.scanned.lines[line].text, verse, any_width) else panic("the line wrapped")
  y = if verse is none { 0 } else { 1 }
  var frame = Frame.new((gutter.width() + row.sum(cell => cell.width), y + 1))
  frame.put_row(0, 0, gutter.beside_blank(Slot {}))
  if verse is some(measured) { frame.put_row(0, y, gutter.beside_verse(measured)) }
  sheet.draw_row(poem, line, row, gutter.width(), y, edit frame)
  frame
}

// A no-break space counts too.
fn without_end_spaces(row: Str) -> Str {
  unicode.split_suffix_where(row, char => char.is_space()).0
}
