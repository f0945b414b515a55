// The rows above and below the poem, which explain the margin in words.
import extra/tui { Run, Style }
import ./draft { Draft }
import ./form
import ./line { Line }
import ./looks
import ./scansion { Verse }

// Such as "sonnet · 9 of 14 lines · 8 fit · 1 rhyme missed".
pub fn about_poem(poem: Draft) -> Text {
  verses = poem.scanned.verses
  var parts: List<Text> = [poem.shape.name]
  if poem.shape.goes_on() or poem.shape.line_count() == 0 {
    parts.push(verses.size.with_noun("line", "lines"))
  } else {
    parts.push(
      "{verses.size.with_commas()} of {poem.shape.line_count().with_noun("line", "lines")}"
    )
  }

  if poem.shape.slot(0).length is not none {
    parts.push("{verses.count(verse => verse.line.fits()).with_commas()} fit")
  }

  missed = verses.count(verse => verse.breaks_pattern())
  if missed > 0 { parts.push("{missed.with_noun("rhyme", "rhymes")} missed") }
  parts.join(" · ")
}

// Such as "Fits, reading fire as FYR (1).", for the cursor's line.
pub fn about_line(poem: Draft) -> Text {
  index = poem.cursor().line
  verse = poem.scanned.verse_on(index) else return ""
  var about = about_length(verse, poem.scanned.lines[index].text)
  if verse.missed_letter is some(wanted) {
    about.add(" The form wants rhyme {form.letter_name(wanted)} here.")
  }

  about
}

fn about_length(verse: Verse, text: Str) -> Text {
  if verse.slot.is_extra { return "This line is past the end of the form." }
  count = verse.line.count()
  wanted = verse.slot.length else return "{syllables(count)}."
  if count < wanted { return "{syllables(wanted - count)} short." }
  if count > wanted { return "{syllables(count - wanted)} over." }
  choices = choices_made(verse.line, text)
  if choices.is_empty() { "Fits." } else { "Fits, reading {choices.join(", ")}." }
}

fn syllables(count: Int) -> Text { count.with_noun("syllable", "syllables") }

// Says how each word that could have had another count was read.
fn choices_made(measured: Line, text: Str) -> List<Text> {
  var choices = List<Text>()
  for at, word in measured.words {
    said = measured.reading[at]
    if word.entry.pronunciations.any(other => other.count() != said.count()) {
      doubt = if word.is_guessed() { "?" } else { "" }
      choices.push("{text[word.start..word.end]} as {said}{doubt} ({said.count()})")
    }
  }

  choices
}

// Such as "fire (listed): FY-er [FYR]", for the cursor's word.
pub fn about_word(poem: Draft) -> List<Run> {
  word = poem.word_at_cursor() else return []
  var runs: List<Run> = [
    Run { text: "{word.written} ({word.entry.source.label}):", style: looks.quiet },
  ]
  for said in word.entry.pronunciations {
    is_chosen = word.entry.pronunciations.size > 1 and said == word.said
    runs.push(Run { text: " " })
    runs.push(Run {
      text: if is_chosen { "[{said}]" } else { "{said}" },
      style: Style { ..looks.of_source(word.entry.source), bold: is_chosen },
    })
  }

  runs
}
