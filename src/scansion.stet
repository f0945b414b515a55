// Measures a whole poem against its form.
import ./beat { Beats }
import ./doubt
import ./fit { Reading, is_reading, total }
import ./form { Form, Slot }
import ./lexicon { Corrections }
import ./line { Line }
import ./rhyme { LineEnd }

part scansion_rules

// A line of verse, what the form asks of it, and the letter of its rhyme. A line that misses its
// rhyme has the letter that it should have had.
pub data Verse {
  line: Line,
  slot: Slot,
  letter: Int,
  letter_is_guessed: Bool = false,
  missed_letter: Int? = none,
}

// The letter to aim for, at a place in the form.
pub data Cue { letter: Int, is_guessed: Bool = false }

// The cues that aren't the form's own letter, because a stanza set that with a rhyme that already
// had another.
type Cues = Map<Int, Cue>

// A line of the poem's text, which begins at the byte offset `start`. It isn't verse if it has no
// words, or is a note. `verses_before` counts the lines of verse above it.
pub data TextLine { text: Text, start: Size, verses_before: Size, is_verse: Bool }

pub data Scansion { lines: List<TextLine>, verses: List<Verse>, cues: Cues }

// A title or a remark, which isn't measured.
pub fn is_note(text: Str) -> Bool { text.starts_with("#") }

pub spec fn is_numbered(lines: [TextLine], verse_count: Int) -> Bool {
  verse_count == lines.count(each => each.is_verse) and every at, each in lines {
    each.verses_before == lines[..at].count(above => above.is_verse)
      and (each.verses_before < verse_count or not each.is_verse)
  }
}

// Whether the lines that the pattern covers rhyme, as they're read, just as it asks, and with new
// rhymes in each stanza.
pub spec fn rhymes_as_asked(verses: [Verse]) -> Bool {
  every a in verses {
    every b in verses {
      a.slot.letter is none
        or b.slot.letter is none
        or (a.slot.letter == b.slot.letter) == (a.line.rhyme() == b.line.rhyme())
    }
  }
}

pub spec fn clashes(a: Verse, b: Verse) -> Bool {
  rhyme.clash(a.slot, b.slot, a.line.rhyme() == b.line.rhyme())
}

// A line is missed exactly when it clashes with one above it in its stanza that isn't.
pub spec fn blames_clashes(verses: [Verse]) -> Bool {
  every at, verse in verses {
    verse.breaks_pattern() == any above in 0..at {
      not verses[above].breaks_pattern() and clashes(verses[above], verse)
    }
  }
}

pub spec fn ends_in_guess(verse: Verse) -> Bool {
  verse.line.words[verse.line.words.size - 1].entry.source is :guessed
}

// A line that ends in a guess has a doubtful letter, and a poem with no guess has none.
pub spec fn doubts_guesses(verses: [Verse]) -> Bool {
  every verse in verses {
    if verse.letter_is_guessed {
      any other in verses { other.line.has_guess() }
    } else {
      not ends_in_guess(verse)
    }
  }
}

// If the first line to want a letter ends in a guess, the letter of each line that wants it is
// doubtful, unless that line rhymes with a known word in its stanza that the form doesn't pair it
// with.
pub spec fn doubts_partners(verses: [Verse]) -> Bool {
  every verse in verses {
    if verse.slot.letter is not none
        and verses.first_where(each => each.slot.letter == verse.slot.letter) is some(first)
        and ends_in_guess(first)
        and not verse.letter_is_guessed {
      any other in verses {
        other.letter == verse.letter
          and other.slot.stanza == verse.slot.stanza
          and other.slot.letter != verse.slot.letter
          and not ends_in_guess(other)
      }
    }
  }
}

pub fn scan(poem: Str, shape: Form, corrections: Corrections) -> Scansion {
  // Every line of the text is there, and those that are verse take the form's places in order.
  claim result.lines.size == poem.parts('\n').size
  claim every at, each in result.lines { each.text.bytes == poem.parts('\n')[at] }
  claim is_numbered(result.lines, result.verses.size)
  claim every each in result.lines {
    each.is_verse == (not is_note(each.text) and lexicon.words_in(corrections, each.text).size > 0)
  }

  // Each line of verse has its own words, and is measured against its own place in the form.
  claim every each in result.lines {
    if each.is_verse {
      result.verses[each.verses_before].line.words == lexicon.words_in(corrections, each.text)
    }
  }

  claim every at, verse in result.verses {
    verse.slot == shape.slot(at)
      and verse.line.target == shape.slot(at).length
      and verse.line.meter == shape.slot(at).meter
  }

  // The letters go by the readings that are shown.
  claim every a in result.verses {
    every b in result.verses { (a.letter == b.letter) == (a.line.rhyme() == b.line.rhyme()) }
  }

  claim if rhymes_as_asked(result.verses) {
    every verse in result.verses {
      verse.slot.letter is none or verse.slot.letter == verse.letter
    }
  }

  // No line is blamed for a line of another stanza, and no clash within a stanza goes unmarked.
  claim blames_clashes(result.verses)
  claim every a in result.verses {
    every b in result.verses {
      a.breaks_pattern() or b.breaks_pattern() or not clashes(a, b)
    }
  }

  claim doubts_guesses(result.verses) and doubts_partners(result.verses)

  var lines = List<TextLine>(), unrhymed = List<Unrhymed>(), start: Size = 0
  for text in poem.split('\n') {
    invariant is_numbered(lines, unrhymed.size)
    invariant every at, verse in unrhymed {
      verse.slot == shape.slot(at) and every way in verse.choices {
        way.target == verse.slot.length and way.meter == verse.slot.meter
      }
    }

    invariant every each in lines {
      if each.is_verse {
        every way in unrhymed[each.verses_before].choices {
          way.words == lexicon.words_in(corrections, each.text)
        }
      }
    }

    words = if is_note(text) { [] } else { lexicon.words_in(corrections, text) }
    lines.push(TextLine { text, start, verses_before: unrhymed.size, is_verse: words.size > 0 })
    start += text.size + 1
    if words.size > 0 {
      slot = shape.slot(unrhymed.size)
      unrhymed.push(Unrhymed {
        slot,
        choices: Line(words, slot.length, slot.meter).rhyme_choices(),
      })
    }
  }

  (verses, cues) = with_rhymes(unrhymed, shape)
  Scansion { lines, verses, cues }
}

// A line of verse before its rhyme is settled, with a reading for each rhyme that it could end on.
data Unrhymed { slot: Slot, choices: List<Line> }

fn Unrhymed.end(self) -> LineEnd {
  claim result.slot == @slot and result.rhymes == @choices.map(choice => choice.rhyme())
  claim result.is_guessed == @choices[0].is_rhyme_guessed()

  // The choices have the same words, so any of them can say what rests on a guess.
  usual = @choices[0]
  var end = LineEnd { slot: @slot, rhymes: @choices.map(choice => choice.rhyme()) }
  if usual.is_rhyme_guessed() {
    all = usual.last_word().entry.pronunciations.map(way => way.rhyme())
    end.ruled_out = all.filter(sound => not end.rhymes.has(sound))
    end.is_guessed = true
  }

  end
}

// Settles on one reading of each line, and letters them.
fn with_rhymes(lines: [Unrhymed], shape: Form) -> (List<Verse>, Cues) {
  proved require every each in lines {
    every choice in each.choices { choice.words == each.choices[0].words }
  }

  claim result.0.size == lines.size
  claim every at, verse in result.0 {
    verse.slot == lines[at].slot and lines[at].choices.has(verse.line)
  }

  claim every a in result.0 {
    every b in result.0 { (a.letter == b.letter) == (a.line.rhyme() == b.line.rhyme()) }
  }

  claim if rhymes_as_asked(result.0) {
    every verse in result.0 {
      verse.slot.letter is none or verse.slot.letter == verse.letter
    }
  }

  claim blames_clashes(result.0)
  claim doubts_guesses(result.0)
  claim doubts_partners(result.0)

  var ends = lines.map(each => each.end())
  rhyme.choose(edit ends)
  letters = rhyme.letters(ends, first_spare_letter(ends, shape))
  missed = rhyme.misses(ends)
  doubts = doubt.of_letters(ends)
  cues = cues_of(ends, letters, missed, doubts)
  verses = List.filled_by(ends.size, at => {
    arrow = if missed[at] { cue_in(cues, ends[at].slot) } else { none }
    Verse {
      line: lines[at].choices[ends[at].chosen],
      slot: ends[at].slot,
      letter: letters[at],
      letter_is_guessed: doubts[at] or arrow?.is_guessed == true,
      missed_letter: arrow?.letter,
    }
  })

  prove every at, verse in verses {
    ends[at].rhyme() == verse.line.rhyme() and (ends[at].is_guessed or not ends_in_guess(verse))
  }

  prove every verse in verses {
    if verse.slot.letter is some(letter)
        and verses.first_where(each => each.slot.letter == verse.slot.letter) is some(first)
        and ends_in_guess(first) {
      doubt.is_set_by_guess(ends, letter)
    }
  }

  (verses, cues)
}

// A stray rhyme mustn't take a letter that the form has a use for.
fn first_spare_letter(ends: [LineEnd], shape: Form) -> Int {
  reserved = (shape.letters() + ends.map(end => end.slot.letter)).filter_map(letter => letter)
  reserved.max().map(last => last + 1) else 0
}

// Each stanza has letters of its own in the form, so the first line to meet one has set it.
fn cues_of(ends: [LineEnd], letters: [Int], missed: [Bool], doubts: [Bool]) -> Cues {
  claim every _, cue in result { doubts.has(true) or not cue.is_guessed }

  var cues = Map<Int, Cue>()
  for at, letter in letters {
    if ends[at].slot.letter is some(own)
        and own != letter
        and not missed[at]
        and not cues.has(own) {
      cues[own] = Cue { letter, is_guessed: doubts[at] }
    }
  }

  cues
}

fn cue_in(cues: Cues, slot: Slot) -> Cue? {
  slot.letter.map(letter => cues.get(letter) else Cue { letter })
}

pub fn Scansion.cue_for(self, slot: Slot) -> Cue? { cue_in(@cues, slot) }

pub fn Verse.breaks_pattern(self) -> Bool { @missed_letter is not none }

pub fn Scansion.verse_on(self, index: Size) -> read Verse? {
  if not @lines[index].is_verse { return none }
  @verses[@lines[index].verses_before]
}

// Returns the index of the line that has this byte offset in it, or at its end.
pub fn Scansion.line_at(self, offset: Size) -> Size {
  @lines.partition_point(text_line => text_line.start <= offset) - 1
}
