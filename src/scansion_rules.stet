// Two of the rules in NOTES.md, proved of a whole poem. They join the claims about a scan to those
// about a line and a word, so that nothing can slip between them.
part of scansion

// A line fits if any way of saying its words has the count that the form asks of its place, and the
// reading that's kept for a line that fits is such a way.
pub proof fn fits_by_any_reading(
  poem: Str,
  shape: Form,
  corrections: Corrections,
  index: Size,
  way: Reading,
) {
  claim if scan(poem, shape, corrections) returns scanned
      and index < scanned.lines.size
      and scanned.verse_on(index) is some(verse)
      and lexicon.words_in(corrections, scanned.lines[index].text) returns words
      and shape.slot(scanned.lines[..index].count(above => above.is_verse)) returns slot
      and verse.line.fits() returns is_fit {
    if is_fit {
      has_count(words, verse.line.reading, slot)
    } else {
      not has_count(words, way, slot)
    }
  }
}

spec fn has_count(words: [lexicon.Word], way: Reading, slot: Slot) -> Bool {
  is_reading(words, way) and slot.length is some(count) and total(way) == count
}

// Wherever a word that she has corrected stands in the poem, it's read in one of her ways.
pub proof fn correction_holds_everywhere(
  poem: Str,
  shape: Form,
  corrections: Corrections,
  index: Size,
) {
  claim if scan(poem, shape, corrections) returns scanned
      and index < scanned.lines.size
      and scanned.verse_on(index) is some(verse)
      and lexicon.words_in(corrections, scanned.lines[index].text) returns _ {
    every at, word in verse.line.words {
      written = scanned.lines[index].text[word.start..word.end]
      if corrections.get(lexicon.key(written)) is some(hers) {
        word.entry.source is :corrected and hers.has(verse.line.reading[at])
      }
    }
  }
}
