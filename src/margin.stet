// The margin beside each line, such as "✓ 10/10  A", "✓ 10+1/10  A" or "✗  9/10? H→B".
import extra/tui { Run }
import ./draft { Draft }
import ./form { Slot, letter_name }
import ./line { Line }
import ./looks
import ./scansion { Cue, Verse }

// How wide its numbers and its letters are, so that they line up down the whole poem.
pub type Margin { digits: Size, count_width: Size, letter_width: Size }

pub fn Margin.new(poem: Draft) -> Margin {
  next = poem.shape.slot(poem.scanned.verses.size)
  var count = next.length else 0, letter = next.letter else 0, count_width: Size = 0
  for verse in poem.scanned.verses {
    count = max(count, max(verse.line.count(), verse.line.length() else 0))
    count_width = max(count_width, room_for_count(verse.line))
    letter = max(letter, max(verse.letter, verse.slot.letter else 0))
  }

  digits = max("{count}".size, 2)
  Margin { digits, count_width: max(count_width, digits), letter_width: letter_name(letter).size }
}

pub fn Margin.width(self) -> Size { tui.row_width(@beside_blank(Slot {})) }

// A line that isn't written yet shows what the form will ask of it.
pub fn Margin.beside_blank(self, slot: Slot, cue: Cue? = none) -> List<Run> {
  @lined_up(Columns {
    count: Run { text: @count_text("", slot.length, slot.is_extra), style: looks.quiet },
    letter: Run { text: cue.map(each => letter_name(each.letter)) else "", style: looks.quiet },
    letter_is_guessed: cue?.is_guessed == true,
  })
}

pub fn Margin.beside_verse(self, verse: Verse) -> List<Run> {
  judged = verdict(verse)
  @lined_up(Columns {
    verdict: judged,
    count: Run {
      text: @count_text(count_of(verse.line), verse.line.length(), verse.slot.is_extra),
      style: judged.style,
    },
    count_is_guessed: verse.line.has_guess(),
    letter: Run {
      text: letter_name(verse.letter),
      style: if verse.breaks_pattern() { looks.bad } else { looks.strong },
    },
    letter_is_guessed: verse.letter_is_guessed,
    missed_letter: verse.missed_letter,
  })
}

fn verdict(verse: Verse) -> Run {
  claim (result.text == "✓" or result.text == "✓!") == verse.line.fits()
  claim (result.text == "✓!") == verse.line.is_off_beat()

  if verse.line.is_off_beat() { return Run { text: "✓!", style: looks.good } }
  if verse.line.fits() { return Run { text: "✓", style: looks.good } }
  if verse.slot.length is none and not verse.slot.is_extra { return Run { text: "" } }
  Run { text: "✗", style: looks.bad }
}

// A weak ending is counted apart, as in "10+1".
fn count_of(measured: Line) -> Text {
  weak = measured.weak_ending()
  if weak == 0 { "{measured.count()}" } else { "{measured.count() - weak}+{weak}" }
}

// A "!" fills the verdict's column, so the count then needs a space before it. Under a form with no
// meter, the digits are room enough.
fn room_for_count(measured: Line) -> Size {
  if measured.is_off_beat() { return count_of(measured).size + 1 }
  if measured.weak_ending() > 0 { count_of(measured).size } else { 0 }
}

fn Margin.count_text(self, count: Str, length: Int?, is_extra: Bool) -> Text {
  wanted = if length is some(number) { "/{number}" } else if is_extra { "/-" } else { "" }
  count.pad_start(@count_width) + wanted.pad_end(@digits + 1)
}

data Columns {
  verdict: Run = Run { text: "" },
  count: Run,
  count_is_guessed: Bool = false,
  letter: Run,
  letter_is_guessed: Bool = false,
  missed_letter: Int? = none,
}

fn Margin.lined_up(self, columns: Columns) -> List<Run> {
  missed = columns.missed_letter.map(letter => "→{letter_name(letter)}") else ""
  [
    padded(columns.verdict, 2),
    columns.count,
    padded(doubt(columns.count_is_guessed), 2),
    padded(columns.letter, @letter_width),
    padded(doubt(columns.letter_is_guessed), 1),
    padded(Run { text: missed, style: looks.bad }, @letter_width + 1),
    Run { text: " │ ", style: looks.quiet },
  ]
}

fn doubt(is_guessed: Bool) -> Run {
  Run { text: if is_guessed { "?" } else { "" }, style: looks.doubtful }
}

fn padded(run: Run, width: Size) -> Run { Run { ..run, text: run.text.pad_end(width) } }
