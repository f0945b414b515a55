// The poem with its margin, as plain text. It's drawn by the code that draws the screen, so that
// the two agree.
import unicode
import extra/tui { Frame }
import ./draft { Draft }
import ./form { Slot }
import ./layout { Row }
import ./looks
import ./margin { Margin }
import ./sheet
import ./status

// A window so wide that nothing wraps or is shortened.
const any_width = Size.largest()

// Returns the top row, and then the poem down to its last line that isn't blank.
pub fn text(poem: Draft) -> Text {
  var printed = "{status.about_poem(poem, any_width)}\n"
  last =
    poem.scanned.lines.find_last_where(line => unicode.trim(line.text) != "") else return printed
  gutter = Margin(poem)
  for line in 0..=last {
    drawn = draw_line(gutter, poem, line).text()
    for row in drawn.lines() { printed.add("{without_end_spaces(row)}\n") }
  }

  printed
}

// Returns a frame that's just large enough for the line, with its marks above it if it's verse, and
// its underlines below it if it has a guess.
fn draw_line(gutter: Margin, poem: Draft, line: Size) -> Frame {
  verse = poem.scanned.verse_on(line)
  [row] =
    layout.rows(poem.scanned.lines[line].text, verse, any_width) else panic("the line wrapped")
  y = if verse is none { 0 } else { 1 }
  has_guess = verse is some(measured) and measured.line.has_guess()
  var frame =
    Frame.new((gutter.width() + row.sum(cell => cell.width), y + if has_guess { 2 } else { 1 }))
  frame.put_row(0, 0, gutter.beside_blank(Slot {}))
  if verse is some(measured) { frame.put_row(0, y, gutter.beside_verse(measured)) }
  sheet.draw_row(poem, line, row, gutter.width(), y, edit frame)
  if has_guess {
    frame.put_row(0, y + 1, gutter.beside_blank(Slot {}))
    frame.put(gutter.width(), y + 1, underlines(poem, line, row), looks.plain)
  }

  frame
}

// Plain text can't be underlined, so this has a tilde for each column that would be.
fn underlines(poem: Draft, line: Size, row: Row) -> Text {
  var tildes = ""
  for cell in row {
    // A character with no width has a cell, but nothing is drawn in it.
    count = if sheet.style_of(poem, line, cell).underline {
      tui.display_width(cell.text)
    } else {
      0
    }

    tildes.add("~".repeat(count).pad_end(cell.width))
  }

  tildes
}

// A no-break space counts too.
fn without_end_spaces(row: Str) -> Str {
  unicode.split_suffix_where(row, char => char.is_space()).0
}
