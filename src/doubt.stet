// Works out which rhyme letters rest on a guess. A letter is a comparison of lines, so it can rest
// on a guess that's in another line.

// How a line ends. `rhymes` has the `chosen` one, and any others that it could have taken.
// `is_guessed` says whether they rest on a guess in the line itself.
pub data Ending { chosen: Text, rhymes: List<Text>, is_guessed: Bool, wanted: Int? }

// Whether the first line to want this letter ends in a guess.
pub spec fn is_set_by_guess(ends: [Ending], letter: Int) -> Bool {
  ends.first_where(end => end.wanted == letter) is some(first) and first.is_guessed
}

// This goes through the lines as `rhyme.letters` does, and notes whether each rhyme and each of the
// form's letters was first taken by way of a guess.
pub fn of_letters(ends: [Ending]) -> List<Bool> {
  claim result.size == ends.size
  claim every at, end in ends { result[at] or not end.is_guessed }
  claim if not ends.any(end => end.is_guessed) { not result.has(true) }

  // No line is plainly passed or failed against a guess. It can still be plain that it has the
  // rhyme of a known word that the form doesn't pair it with.
  claim every at, end in ends {
    if end.wanted is some(letter) and is_set_by_guess(ends, letter) and not result[at] {
      any other in ends {
        other.chosen == end.chosen and other.wanted != letter and not other.is_guessed
      }
    }
  }

  unsure = of_sounds(ends)
  var by_rhyme = Map<Text, Bool>(), by_letter = Map<Int, Bool>()
  for at, end in ends {
    invariant if not ends.any(each => each.is_guessed) {
      every _, is_doubtful in by_rhyme { not is_doubtful }
        and every _, is_doubtful in by_letter { not is_doubtful }
    }

    invariant every letter, is_doubtful in by_letter {
      is_doubtful or not is_set_by_guess(ends, letter)
    }

    invariant every line in 0..at {
      if ends[line].wanted is some(letter) {
        by_letter.has(letter) or not is_set_by_guess(ends, letter)
      }
    }

    invariant every line in 0..at {
      if ends[line].wanted is some(letter) and is_set_by_guess(ends, letter) {
        by_rhyme.has(ends[line].chosen)
      }
    }

    invariant every rhyme, is_doubtful in by_rhyme {
      is_doubtful or any other in ends {
        other.chosen == rhyme
          and not other.is_guessed
          and other.wanted is some(letter)
          and not is_set_by_guess(ends, letter)
      }
    }

    letter = end.wanted else continue

    // If either is taken for sure, this line settles nothing, however the guesses turn out.
    if by_letter.get(letter) == false or (not unsure[at] and by_rhyme.get(end.chosen) == false) {
      continue
    }

    is_doubtful = unsure[at] or by_letter.has(letter) or by_rhyme.has(end.chosen)
    by_letter[letter] = is_doubtful
    if unsure[at] { doubt_new(edit by_rhyme, end.rhymes) }
    if not by_rhyme.has(end.chosen) { by_rhyme[end.chosen] = is_doubtful }
  }

  spec settled = by_rhyme
  for at, end in ends {
    invariant every rhyme, is_doubtful in settled { by_rhyme.get(rhyme) == is_doubtful }
    invariant if not ends.any(each => each.is_guessed) {
      every _, is_doubtful in by_rhyme { not is_doubtful }
    }

    if unsure[at] { doubt_new(edit by_rhyme, end.rhymes) }
    if not by_rhyme.has(end.chosen) { by_rhyme[end.chosen] = unsure[at] }
  }

  List.filled_by(ends.size, at => unsure[at] or by_rhyme[ends[at].chosen])
}

// A line whose sound is in doubt might take any of its rhymes, and not just the chosen one.
fn doubt_new(edit by_rhyme: Map<Text, Bool>, rhymes: [Text]) {
  claim every rhyme, was in old by_rhyme { by_rhyme.get(rhyme) == was }
  claim every rhyme, is_doubtful in by_rhyme { is_doubtful or (old by_rhyme).has(rhyme) }

  for rhyme in rhymes {
    if not by_rhyme.has(rhyme) { by_rhyme[rhyme] = true }
  }
}

// A line's sound is in doubt if it's guessed, or if a guess had a say in choosing it.
fn of_sounds(ends: [Ending]) -> List<Bool> {
  claim result.size == ends.size
  claim every at, end in ends { result[at] or not end.is_guessed }
  claim if not ends.any(end => end.is_guessed) { not result.has(true) }

  var unsure = ends.map(end => end.is_guessed)
  if not unsure.has(true) { return unsure }

  var guessed_rhymes = Set<Text>(), guessed_letters = Set<Int>()
  for end in ends {
    if not end.is_guessed { continue }
    guessed_rhymes.extend(end.rhymes)
    if end.wanted is some(letter) { guessed_letters.add(letter) }
  }

  // Whichever sound a line takes, others may have to make room for it, above it or below.
  var has_spread = true
  while has_spread {
    has_spread = false
    for at, end in ends {
      if unsure[at] or end.rhymes.size < 2 { continue }
      if end.rhymes.any(rhyme => guessed_rhymes.has(rhyme))
          or (end.wanted is some(letter) and guessed_letters.has(letter)) {
        (unsure[at], has_spread) = (true, true)
        guessed_rhymes.extend(end.rhymes)
      }
    }
  }

  unsure
}
