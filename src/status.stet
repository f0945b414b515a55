// The rows above and below the poem, which explain the margin in words.
import extra/tui { Run, Style }
import ./draft { Draft }
import ./form
import ./line { Line }
import ./looks
import ./scansion { Verse }

const divider = " · "
const off_the_beat = "off the beat"

// The totals can do without these, which go in turn until the rest fits.
const spare_words = [" rhymes", " rhyme", " the beat", " ·"]

// Such as "sonnet · 9 of 14 lines · 8 fit? · 2 off the beat · 1 rhyme missed".
pub fn about_poem(poem: Draft, columns: Size) -> Text {
  totals = totals_of(poem)
  whole = ([poem.shape.name, progress(poem)] + totals).join(divider)

  // A narrow window cuts off the end of the row, and mustn't take a question mark with it, or the
  // lines that are off the beat.
  must_show_totals = totals.any(total => total.ends_with("?") or total.ends_with(off_the_beat))
  if tui.display_width(whole) <= columns or not must_show_totals { return whole }

  end = totals.join(divider)
  room = Size.of(columns - tui.display_width(divider + end)) else return shortened(end, columns)
  tui.truncate(poem.shape.name, room) + divider + end
}

fn shortened(totals: Str, columns: Size) -> Text {
  var short = "{totals}"
  for words in spare_words {
    if tui.display_width(short) > columns { short = short.replace(words, "") }
  }

  short
}

fn progress(poem: Draft) -> Text {
  written = poem.scanned.verses.size
  if poem.shape.goes_on() or poem.shape.line_count() == 0 {
    written.with_noun("line", "lines")
  } else {
    "{written.with_commas()} of {poem.shape.line_count().with_noun("line", "lines")}"
  }
}

fn totals_of(poem: Draft) -> List<Text> {
  verses = poem.scanned.verses
  var totals = List<Text>()
  if poem.shape.slot(0).length is not none {
    fits = verses.count(verse => verse.line.fits())
    is_guessed = verses.any(verse => verse.slot.length is not none and verse.line.has_guess())
    totals.push("{fits.with_commas()} fit{doubt(is_guessed)}")
  }

  off = verses.count(verse => verse.line.is_off_beat())
  if off > 0 {
    totals.push("{off.with_commas()} {off_the_beat}{doubt(verses.any(is_beat_guessed))}")
  }

  missed = verses.count(verse => verse.breaks_pattern())
  if missed > 0 {
    totals.push("{missed.with_noun("rhyme", "rhymes")} missed{doubt(verses.any(is_miss_guessed))}")
  }

  totals
}

fn doubt(is_guessed: Bool) -> Str {
  if is_guessed { "?" } else { "" }
}

fn is_beat_guessed(verse: Verse) -> Bool { verse.line.is_off_beat() and verse.line.has_guess() }
fn is_miss_guessed(verse: Verse) -> Bool { verse.breaks_pattern() and verse.letter_is_guessed }

// Such as "Fits, reading fire as FYR (1).", for the cursor's line.
pub fn about_line(poem: Draft) -> Text {
  index = poem.cursor().line
  verse = poem.scanned.verse_on(index) else return ""

  // This comes first, since a long sentence loses its end. An extra line's count isn't reported.
  is_count_guessed = verse.line.has_guess() and not verse.slot.is_extra
  warning = about_guess(is_count_guessed, is_beat_guessed(verse), is_miss_guessed(verse))
  text = poem.scanned.lines[index].text
  var about = warning + about_beat(verse.line, text) + about_length(verse, text)
  if verse.missed_letter is some(wanted) {
    about.add(" The form wants rhyme {form.letter_name(wanted)} here.")
  }

  about
}

table about_guess(in_count: Bool, in_beat: Bool, in_miss: Bool) -> Str {
  true  | _     | true  => "All of this rests on a guess. "
  true  | true  | false => "The count rests on a guess, as does the beat. "
  true  | false | false => "The count rests on a guess. "
  false | _     | true  => "The miss rests on a guess. "
  false | _     | false => ""
}

// The words are quoted, or "nothing" would be misread.
fn about_beat(measured: Line, text: Str) -> Text {
  var named = List<Text>()
  for at, is_off in measured.words_off_beat() {
    word = measured.words[at]
    if is_off { named.push("“{text[word.start..word.end]}”") }
  }

  if named.is_empty() { "" } else { "Off the beat: {named.join(", ")}. " }
}

fn about_length(verse: Verse, text: Str) -> Text {
  if verse.slot.is_extra { return "This line is past the end of the form." }
  count = verse.line.count()
  wanted = verse.line.length() else return "{syllables(count)}."
  if count < wanted { return "{syllables(wanted - count)} short." }
  if not verse.line.fits() { return "{syllables(count - wanted)} over." }
  choices = choices_made(verse.line, text)
  if choices.is_empty() { "Fits." } else { "Fits, reading {choices.join(", ")}." }
}

fn syllables(count: Int) -> Text { count.with_noun("syllable", "syllables") }

// Says how each word that could have been measured in another way was read.
fn choices_made(measured: Line, text: Str) -> List<Text> {
  var choices = List<Text>()
  for at, word in measured.words {
    said = measured.reading[at]
    if measured.has_choice_in(word) {
      written = text[word.start..word.end]
      choices.push("{written} as {said}{doubt(word.is_guessed())} ({said.count()})")
    }
  }

  choices
}

// Such as "fire (listed): FY-er [FYR]", for the cursor's word.
pub fn about_word(poem: Draft) -> List<Run> {
  word = poem.word_at_cursor() else return []
  var runs: List<Run> = [
    Run { text: "{word.written} ({word.entry.source.label}):", style: looks.quiet },
  ]
  for said in word.entry.pronunciations {
    is_chosen = word.entry.pronunciations.size > 1 and said == word.said
    runs.push(Run { text: " " })
    runs.push(Run {
      text: if is_chosen { "[{said}]" } else { "{said}" },
      style: Style { ..looks.of_source(word.entry.source), bold: is_chosen },
    })
  }

  runs
}
