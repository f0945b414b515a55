// Works out which rhyme letters rest on a guess. A letter is a comparison of lines, so it can rest
// on a guess that's in another line.
import ./form { Slot }
import ./rhyme { LineEnd }

// A rhyme in one stanza, which has no say in how the same rhyme fares in another.
type Rhyme = (Int?, Text)

fn chosen_rhyme(end: LineEnd) -> Rhyme { (end.slot.stanza, end.rhyme()) }

fn possible_rhymes(end: LineEnd) -> List<Rhyme> {
  (end.rhymes + end.ruled_out).map(sound => (end.slot.stanza, sound))
}

// Whether the first line to want this letter ends in a guess.
pub spec fn is_set_by_guess(ends: [LineEnd], letter: Int) -> Bool {
  ends.first_where(end => end.slot.letter == letter) is some(first) and first.is_guessed
}

// No line is plainly passed or failed against a guess. It can still be plain that it has the rhyme
// of a known word in its stanza that the form doesn't pair it with.
pub spec fn covers_partners(ends: [LineEnd], doubts: [Bool]) -> Bool {
  doubts.size == ends.size and every at, end in ends {
    if end.slot.letter is some(letter) and is_set_by_guess(ends, letter) and not doubts[at] {
      any other in ends {
        other.rhyme() == end.rhyme()
          and other.slot.stanza == end.slot.stanza
          and other.slot.letter != letter
          and not other.is_guessed
      }
    }
  }
}

// A letter is in doubt if a guess had a say in whether its line misses, or in what its rhyme is
// called.
pub fn of_letters(ends: [LineEnd]) -> List<Bool> {
  claim result.size == ends.size
  claim every at, end in ends { result[at] or not end.is_guessed }
  claim if not ends.any(end => end.is_guessed) { not result.has(true) }
  claim covers_partners(ends, result)

  unsure = of_sounds(ends)
  if not unsure.has(true) { return unsure }
  verdicts = settle(ends, unsure).verdicts

  // Rhymes get their letters as if the poem were one stanza.
  whole = ends.map(end => LineEnd { ..end, slot: Slot { ..end.slot, stanza: 0 } })
  var by_rhyme = settle(whole, unsure).by_rhyme
  for at, end in whole {
    if unsure[at] { doubt_new(edit by_rhyme, possible_rhymes(end)) }
    if not by_rhyme.has(chosen_rhyme(end)) { by_rhyme[chosen_rhyme(end)] = unsure[at] }
  }

  List.filled_by(ends.size, at => unsure[at] or verdicts[at] or by_rhyme[chosen_rhyme(whole[at])])
}

// Whether it was by way of a guess that each line was passed or failed, and that each rhyme took
// one of the form's letters.
data Settled { verdicts: List<Bool>, by_rhyme: Map<Rhyme, Bool> }

// This goes through the lines as `rhyme.misses` and `rhyme.letters` do, and notes whether each
// rhyme and each of the form's letters was first taken by way of a guess.
fn settle(ends: [LineEnd], unsure: [Bool]) -> Settled {
  proved require unsure.size == ends.size
  proved require every at, end in ends { unsure[at] or not end.is_guessed }
  claim covers_partners(ends, result.verdicts)

  var verdicts = copy unsure, by_rhyme = Map<Rhyme, Bool>(), by_letter = Map<Int, Bool>()
  for at, end in ends {
    invariant verdicts.size == ends.size
    invariant every letter, is_doubtful in by_letter {
      is_doubtful or not is_set_by_guess(ends, letter)
    }

    invariant every line in 0..at {
      if ends[line].slot.letter is some(letter) and is_set_by_guess(ends, letter) {
        by_letter.has(letter)
          and (verdicts[line] or by_rhyme.get(chosen_rhyme(ends[line])) == false)
      }
    }

    invariant every rhyme, is_doubtful in by_rhyme {
      is_doubtful or any other in ends {
        chosen_rhyme(other) == rhyme
          and not other.is_guessed
          and other.slot.letter is some(letter)
          and not is_set_by_guess(ends, letter)
      }
    }

    letter = end.slot.letter else continue

    // If either is taken for sure, this line settles nothing, however the guesses turn out.
    if by_letter.get(letter) == false
        or (not unsure[at] and by_rhyme.get(chosen_rhyme(end)) == false) {
      continue
    }

    is_doubtful = unsure[at] or by_letter.has(letter) or by_rhyme.has(chosen_rhyme(end))
    verdicts[at] = is_doubtful
    by_letter[letter] = is_doubtful
    if unsure[at] { doubt_new(edit by_rhyme, possible_rhymes(end)) }
    if not by_rhyme.has(chosen_rhyme(end)) { by_rhyme[chosen_rhyme(end)] = is_doubtful }
  }

  Settled { verdicts, by_rhyme }
}

// A line whose sound is in doubt might take any of its rhymes, and not just the chosen one.
fn doubt_new(edit by_rhyme: Map<Rhyme, Bool>, rhymes: [Rhyme]) {
  claim every rhyme, was in old by_rhyme { by_rhyme.get(rhyme) == was }
  claim every rhyme, is_doubtful in by_rhyme { is_doubtful or (old by_rhyme).has(rhyme) }

  for rhyme in rhymes {
    if not by_rhyme.has(rhyme) { by_rhyme[rhyme] = true }
  }
}

// A line's sound is in doubt if it's guessed, or if a guess had a say in choosing it.
fn of_sounds(ends: [LineEnd]) -> List<Bool> {
  claim result.size == ends.size
  claim every at, end in ends { result[at] or not end.is_guessed }
  claim if not ends.any(end => end.is_guessed) { not result.has(true) }

  var unsure = ends.map(end => end.is_guessed)
  if not unsure.has(true) { return unsure }

  var guessed_rhymes = Set<Rhyme>(), guessed_letters = Set<Int>()
  for end in ends {
    if not end.is_guessed { continue }
    guessed_rhymes.extend(possible_rhymes(end))
    if end.slot.letter is some(letter) { guessed_letters.add(letter) }
  }

  // Whichever sound a line takes, others may have to make room for it, above it or below.
  var has_spread = true
  while has_spread {
    has_spread = false
    for at, end in ends {
      if unsure[at] or end.rhymes.size < 2 { continue }
      if possible_rhymes(end).any(rhyme => guessed_rhymes.has(rhyme))
          or (end.slot.letter is some(letter) and guessed_letters.has(letter)) {
        (unsure[at], has_spread) = (true, true)
        guessed_rhymes.extend(possible_rhymes(end))
      }
    }
  }

  unsure
}
