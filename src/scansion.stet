// Measures a whole poem against its form.
import ./doubt { Ending }
import ./fit { Reading, is_reading, total }
import ./form { Form, Slot }
import ./lexicon { Corrections }
import ./line { Line }
import ./rhyme { LineEnd }

part scansion_rules

// A line of verse, what the form asks of it, and the letter of its rhyme.
pub data Verse { line: Line, slot: Slot, letter: Int, letter_is_guessed: Bool = false }

// A line of the poem's text, which begins at the byte offset `start`. It isn't verse if it has no
// words, or is a note. `verses_before` counts the lines of verse above it.
pub data TextLine { text: Text, start: Size, verses_before: Size, is_verse: Bool }

pub data Scansion { lines: List<TextLine>, verses: List<Verse> }

// A title or a remark, which isn't measured.
pub fn is_note(text: Str) -> Bool { text.starts_with("#") }

pub spec fn is_numbered(lines: [TextLine], verse_count: Int) -> Bool {
  verse_count == lines.count(each => each.is_verse) and every at, each in lines {
    each.verses_before == lines[..at].count(above => above.is_verse)
      and (each.verses_before < verse_count or not each.is_verse)
  }
}

// Whether the lines that the pattern covers rhyme, as they're read, just as it asks.
pub spec fn rhymes_as_asked(verses: [Verse]) -> Bool {
  every a in verses {
    every b in verses {
      a.slot.letter is none
        or b.slot.letter is none
        or (a.slot.letter == b.slot.letter) == (a.line.rhyme() == b.line.rhyme())
    }
  }
}

pub spec fn ends_in_guess(verse: Verse) -> Bool {
  verse.line.words[verse.line.words.size - 1].entry.source is :guessed
}

// A line that ends in a guess has a doubtful letter, and a poem with no guess has none.
pub spec fn doubts_guesses(verses: [Verse]) -> Bool {
  every verse in verses {
    if verse.letter_is_guessed {
      any other in verses { other.line.has_guess() }
    } else {
      not ends_in_guess(verse)
    }
  }
}

// If the first line to want a letter ends in a guess, the letter of each line that wants it is
// doubtful, unless that line rhymes with a known word that the form doesn't pair it with.
pub spec fn doubts_partners(verses: [Verse]) -> Bool {
  every verse in verses {
    if verse.slot.letter is not none
        and verses.first_where(each => each.slot.letter == verse.slot.letter) is some(first)
        and ends_in_guess(first)
        and not verse.letter_is_guessed {
      any other in verses {
        other.letter == verse.letter
          and other.slot.letter != verse.slot.letter
          and not ends_in_guess(other)
      }
    }
  }
}

pub fn scan(poem: Str, shape: Form, corrections: Corrections) -> Scansion {
  // Every line of the text is there, and those that are verse take the form's places in order.
  claim result.lines.size == poem.parts('\n').size
  claim every at, each in result.lines { each.text.bytes == poem.parts('\n')[at] }
  claim is_numbered(result.lines, result.verses.size)
  claim every each in result.lines {
    each.is_verse == (not is_note(each.text) and lexicon.words_in(corrections, each.text).size > 0)
  }

  // Each line of verse has its own words, and is measured against its own place in the form.
  claim every each in result.lines {
    if each.is_verse {
      result.verses[each.verses_before].line.words == lexicon.words_in(corrections, each.text)
    }
  }

  claim every at, verse in result.verses {
    verse.slot == shape.slot(at) and verse.line.target == shape.slot(at).length
  }

  // The letters go by the readings that are shown.
  claim every a in result.verses {
    every b in result.verses { (a.letter == b.letter) == (a.line.rhyme() == b.line.rhyme()) }
  }

  // A rhyme is called missed exactly when the poem doesn't rhyme as the form asks.
  claim rhymes_as_asked(result.verses) == not result.verses.any(verse => verse.breaks_pattern())
  claim doubts_guesses(result.verses) and doubts_partners(result.verses)

  var lines = List<TextLine>(), slots = List<Slot>(), choices = List<List<Line>>(), start: Size = 0
  for text in poem.split('\n') {
    invariant choices.size == slots.size and is_numbered(lines, slots.size)
    invariant every at, slot in slots { slot == shape.slot(at) }
    invariant every at, ways in choices {
      every way in ways { way.target == slots[at].length }
    }

    invariant every each in lines {
      if each.is_verse {
        every way in choices[each.verses_before] {
          way.words == lexicon.words_in(corrections, each.text)
        }
      }
    }

    words = if is_note(text) { [] } else { lexicon.words_in(corrections, text) }
    lines.push(TextLine { text, start, verses_before: slots.size, is_verse: words.size > 0 })
    start += text.size + 1
    if words.size > 0 {
      slot = shape.slot(slots.size)
      slots.push(slot)
      choices.push(Line(words, slot.length).rhyme_choices())
    }
  }

  Scansion { lines, verses: with_rhymes(choices, slots, shape) }
}

// Settles on one reading of each line, and letters them.
fn with_rhymes(choices: [List<Line>], slots: [Slot], shape: Form) -> List<Verse> {
  proved require choices.size == slots.size
  claim result.size == slots.size
  claim every at, verse in result { verse.slot == slots[at] and choices[at].has(verse.line) }
  claim every a in result {
    every b in result { (a.letter == b.letter) == (a.line.rhyme() == b.line.rhyme()) }
  }

  claim if rhymes_as_asked(result) {
    every verse in result { not verse.breaks_pattern() }
  }

  claim doubts_guesses(result)
  claim doubts_partners(result)

  wanted = slots.map(slot => slot.letter)
  ends = List.filled_by(slots.size, at => LineEnd {
    rhymes: choices[at].map(choice => choice.rhyme()),
    wanted: wanted[at],
  })

  picks = rhyme.choose(ends)
  chosen = List.filled_by(slots.size, at => choices[at][picks[at]])
  rhymes = chosen.map(choice => choice.rhyme())

  // A stray rhyme mustn't take a letter that the form has a use for.
  reserved = shape.letters() + wanted.filter_map(letter => letter)
  first_spare = reserved.max().map(last => last + 1) else 0
  letters = rhyme.letters(rhymes, wanted, first_spare)
  endings = List.filled_by(slots.size, at => ending(chosen[at], ends[at], rhymes[at]))
  doubts = doubt.of_letters(endings)
  verses = List.filled_by(slots.size, at => Verse {
    line: chosen[at],
    slot: slots[at],
    letter: letters[at],
    letter_is_guessed: doubts[at],
  })

  prove every at, verse in verses {
    endings[at].wanted == verse.slot.letter
      and endings[at].chosen == rhymes[at]
      and (endings[at].is_guessed or not ends_in_guess(verse))
  }

  prove every verse in verses {
    if verse.slot.letter is some(letter)
        and verses.first_where(each => each.slot.letter == verse.slot.letter) is some(first)
        and ends_in_guess(first) {
      doubt.is_set_by_guess(endings, letter)
    }
  }

  verses
}

fn ending(measured: Line, end: LineEnd, chosen: Str) -> Ending {
  is_guessed = measured.is_rhyme_guessed()

  // A rhyme that's ruled out by a guessed count isn't ruled out for sure.
  ways = measured.last_word().entry.pronunciations
  rhymes = if is_guessed { ways.map(way => way.rhyme()) } else { end.rhymes }
  Ending { chosen, rhymes, is_guessed, wanted: end.wanted }
}

pub fn Verse.breaks_pattern(self) -> Bool { @slot.letter is some(wanted) and wanted != @letter }

pub fn Scansion.verse_on(self, index: Size) -> read Verse? {
  if not @lines[index].is_verse { return none }
  @verses[@lines[index].verses_before]
}

// Returns the index of the line that has this byte offset in it, or at its end.
pub fn Scansion.line_at(self, offset: Size) -> Size {
  @lines.partition_point(text_line => text_line.start <= offset) - 1
}
