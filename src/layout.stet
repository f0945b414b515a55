// Lays a line of text out in rows, with a stress mark placed over each syllable.
import unicode
import extra/tui
import ./lexicon { Word }
import ./line { Line }
import ./scansion { Verse }
import ./sound { Syllable }

// One character as the poet sees it. `offset` is its place in the line, in bytes, and `word` is the
// position of the word that it's in.
pub data Cell { text: Text, offset: Size, width: Size = 1, word: Size? = none, mark: Mark? = none }

// A `promoted` syllable has no stress of its own, but carries a beat.
pub table Mark | symbol: Str {
  stressed     | "/"
  unstressed   | "˘"
  promoted     | "\\"
  off_beat     | "!"
}

pub fn Mark.over(syllable: Syllable) -> Mark {
  if syllable.is_stressed { :stressed } else { :unstressed }
}

// Returns the marks of each word. Only a line that fits a meter is judged.
fn marks_of(measured: Line) -> List<List<Mark>> {
  var marks = measured.reading.map(said => said.syllables.map(syllable => Mark.over(syllable)))
  beats = measured.beats else return marks
  stresses = measured.reading.flat_map(said => said.stresses())
  var position = 0
  for index, is_off in measured.words_off_beat() {
    for edit mark in marks[index] {
      if is_off and mark is :stressed { mark = :off_beat }
      is_near_stress = [-1, 0, 1].any(step => stresses.get(position + step) == true)
      if beats.fall_on(position) and not is_near_stress { mark = :promoted }
      position += 1
    }
  }

  marks
}

pub type Row = List<Cell>

const tab = "    "

// Returns at least one row. The last ends in a blank cell, where the cursor can be.
pub fn rows(text: Str, measured: read Verse?, columns: Int) -> List<Row> {
  var cells = List<Cell>(), done: Size = 0
  if measured is some(verse) {
    marks = marks_of(verse.line)
    for index, word in verse.line.words {
      cells.append(plain_cells(text, done, word.start))
      cells.append(word_cells(text, word, index, marks[index]))
      done = word.end
    }
  }

  cells.append(plain_cells(text, done, text.size))
  cells.push(Cell { text: " ", offset: text.size })
  wrap(cells, columns)
}

fn plain_cells(text: Str, start: Size, end: Size) -> List<Cell> {
  var cells = List<Cell>(), offset = start
  for grapheme in unicode.graphemes(text[start..end]) {
    shown = if grapheme == "\t" { tab } else { grapheme }
    cells.push(Cell { text: shown, offset, width: max(tui.display_width(shown), 1) })
    offset += grapheme.size
  }

  cells
}

fn word_cells(text: Str, word: Word, index: Size, marks: [Mark]) -> List<Cell> {
  var cells = plain_cells(text, word.start, word.end)

  // "7" needs room for two marks.
  while cells.size < marks.size { cells.push(Cell { text: " ", offset: word.end }) }
  for edit cell in cells { cell.word = index }
  for at, place in mark_places(cells.map(cell => base_letter(cell.text)), marks.size) {
    cells[place].mark = marks[at]
  }

  cells
}

fn base_letter(grapheme: Str) -> u8 { unicode.nfd(grapheme)[0].lower_ascii() }

fn is_vowel(letters: [u8], at: Int) -> Bool {
  match letters.get(at) {
    some('y') => at > 0
    some('u') => letters.get(at - 1) != 'q'
    some('a' | 'e' | 'i' | 'o') => true
    else => false
  }
}

// Returns the positions of `count` different letters, in order. They're the starts of the word's
// groups of vowels, as far as the count allows.
fn mark_places(letters: [u8], count: Size) -> List<Int> {
  require count <= letters.size

  first_vowel = List.filled_by(letters.size, at => is_vowel(letters, at)).find(true)
  var places: List<Int> = List.filled_by(letters.size, at => at)
  places.sort_by(at => {
    rank = if at == first_vowel { Standing.first_vowel } else { standing(letters, at) }

    // A silent e ends a word's first part, so the later one is said, as in "somewhere".
    (Int(rank), if rank is :inner_e { -at } else { at })
  })

  places.first_items(count).sorted()
}

// How likely a letter is to be a syllable's vowel, from the most to the least. A `joining_e` comes
// just before another syllable's consonant and vowel, as the first in "farewell" does.
type Standing =
  | first_vowel
  | new_vowel
  | inner_e
  | joining_e
  | final_e
  | second_vowel
  | last_letter
  | consonant

fn standing(letters: [u8], at: Int) -> Standing {
  rest = letters[at..]
  if not is_vowel(letters, at) {
    return if rest.size == 1 { :last_letter } else { :consonant }
  }

  if is_vowel(letters, at - 1) { return :second_vowel }
  if is_final_e(rest) { return :final_e }
  if rest[0] != 'e' or is_vowel(letters, at + 1) { return :new_vowel }
  if is_vowel(letters, at + 2) and not is_final_e(rest[2..]) { :joining_e } else { :inner_e }
}

fn is_final_e(rest: [u8]) -> Bool { rest == "e" or rest == "es" or rest == "ed" }

// Breaks after a space where it can, and otherwise where the row is full.
fn wrap(take cells: List<Cell>, columns: Int) -> List<Row> {
  var wrapped = List<Row>(), row = List<Cell>(), width = 0
  for cell in take cells {
    while width + cell.width > columns and not row.is_empty() {
      space = row.find_last_where(before => before.text == " " and before.word is none)
      carried = row.split_off(space.map(at => at + 1) else row.size)
      wrapped.push(replace(edit row, carried))
      width = row.sum(kept => kept.width)
    }

    width += cell.width
    row.push(cell)
  }

  wrapped.push(row)
  wrapped
}

// Returns the row and column of a byte offset in the line.
pub fn locate(wrapped: [Row], offset: Size) -> (Size, Size) {
  for index, row in wrapped {
    if row.find_where(cell => cell.offset >= offset) is some(at) {
      return (index, row[..at].sum(cell => cell.width))
    }
  }

  panic("the offset is past the line's end")
}

// Returns the byte offset at a column, or at the row's end if it's shorter.
pub fn offset_at(row: Row, column: Size) -> Size {
  var right = 0
  for cell in row {
    right += cell.width
    if right > column { return cell.offset }
  }

  row[row.size - 1].offset
}
