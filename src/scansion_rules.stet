// Two of the rules in NOTES.md, proved of a whole poem. They join the claims about a scan to those
// about a line and a word, so that nothing can slip between them.
part of scansion

// A line fits if any way of saying its words has the count that the form asks of its place, with
// any weak ending that its meter allows, and the reading that's kept for a line that fits is such a
// way.
pub proof fn fits_by_any_reading(
  poem: Str,
  shape: Form,
  corrections: Corrections,
  index: Size,
  way: Reading,
  its_beats: Beats,
) {
  claim if scan(poem, shape, corrections) returns scanned
      and index < scanned.lines.size
      and scanned.verse_on(index) is some(verse)
      and lexicon.words_in(corrections, scanned.lines[index].text) returns words
      and shape.slot(scanned.lines[..index].count(above => above.is_verse)) returns slot
      and verse.line.fits() returns is_fit {
    if is_fit {
      meets(words, verse.line.reading, verse.line.beats, slot)
    } else {
      not meets(words, way, its_beats, slot)
    }
  }
}

spec fn meets(words: [lexicon.Word], way: Reading, beats: Beats?, slot: Slot) -> Bool {
  length = slot.length else return false
  meter = slot.meter else return is_reading(words, way) and total(way) == length
  beats is some(its_beats) and beat.scans(words, meter, length, way, its_beats)
}

// Wherever a word that she has corrected stands in the poem, it's read in one of her ways.
pub proof fn correction_holds_everywhere(
  poem: Str,
  shape: Form,
  corrections: Corrections,
  index: Size,
) {
  claim if scan(poem, shape, corrections) returns scanned
      and index < scanned.lines.size
      and scanned.verse_on(index) is some(verse)
      and lexicon.words_in(corrections, scanned.lines[index].text) returns _ {
    every at, word in verse.line.words {
      written = scanned.lines[index].text[word.start..word.end]
      if corrections.get(lexicon.key(written)) is some(hers) {
        word.entry.source is :corrected and hers.has(verse.line.reading[at])
      }
    }
  }
}
