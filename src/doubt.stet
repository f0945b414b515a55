// Works out which rhyme letters rest on a guess. A letter is a comparison of lines, so it can rest
// on a guess that's in another line.
import ./form { Slot }
import ./rhyme { LineEnd }

// A rhyme in one stanza, which has no say in how the same rhyme fares in another.
type Rhyme = (Int?, Text)

fn chosen_rhyme(end: LineEnd) -> Rhyme { (end.slot.stanza, end.rhyme()) }

fn possible_rhymes(end: LineEnd) -> List<Rhyme> {
  (end.rhymes + end.ruled_out).map(sound => (end.slot.stanza, sound))
}

// Whether the first line to want this letter ends in a guess.
pub spec fn is_set_by_guess(ends: [LineEnd], letter: Int) -> Bool {
  ends.first_where(end => end.slot.letter == letter) is some(first) and first.is_guessed
}

// Each line that ends in a guess is in doubt.
pub spec fn covers_guesses(ends: [LineEnd], doubts: [Bool]) -> Bool {
  doubts.size == ends.size and every at, end in ends { doubts[at] or not end.is_guessed }
}

// No line is plainly passed or failed against a guess. It can still be plain that it has the rhyme
// of a known word in its stanza that the form doesn't pair it with.
pub spec fn covers_partners(ends: [LineEnd], doubts: [Bool]) -> Bool {
  doubts.size == ends.size and every at, end in ends {
    if end.slot.letter is some(letter) and is_set_by_guess(ends, letter) and not doubts[at] {
      any other in ends {
        other.rhyme() == end.rhyme()
          and other.slot.stanza == end.slot.stanza
          and other.slot.letter != letter
          and not other.is_guessed
      }
    }
  }
}

// A letter is in doubt if a guess had a say in its line's sound, in whether that line misses, or in
// what its rhyme is called.
pub fn of_letters(ends: [LineEnd]) -> List<Bool> {
  claim covers_guesses(ends, result)
  claim if not ends.any(end => end.is_guessed) { not result.has(true) }
  claim covers_partners(ends, result)

  sound_doubts = of_sounds(ends)
  if not sound_doubts.has(true) { return sound_doubts }
  miss_doubts = follow_pattern(ends, sound_doubts).miss_doubts
  name_doubts = of_names(ends, sound_doubts)
  List.filled_by(ends.size, at => sound_doubts[at] or miss_doubts[at] or name_doubts[at])
}

// Says of each line whether a guess had a say in which letter its rhyme is called by.
fn of_names(ends: [LineEnd], sound_doubts: [Bool]) -> List<Bool> {
  proved require covers_guesses(ends, sound_doubts)

  // Rhymes get their letters as if the poem were one stanza: first the form's, and then spare ones.
  whole = ends.map(end => LineEnd { ..end, slot: Slot { ..end.slot, stanza: 0 } })
  var taken_rhymes = follow_pattern(whole, sound_doubts).taken_rhymes
  for at, end in whole {
    take_rhymes(edit taken_rhymes, end, sound_doubts[at], :for_sure)
  }

  whole.map(end => taken_rhymes[chosen_rhyme(end)] is :by_guess)
}

// How a rhyme got its letter, or one of the form's letters got its rhyme. One that's still free
// isn't in the map.
type Taken = for_sure | by_guess

// `miss_doubts` says of each line whether a guess had a say in whether it misses.
data Followed { miss_doubts: List<Bool>, taken_rhymes: Map<Rhyme, Taken> }

// This goes through the lines as `rhyme.misses` and `rhyme.letters` do, and notes how each rhyme
// and each of the form's letters was first taken.
fn follow_pattern(ends: [LineEnd], sound_doubts: [Bool]) -> Followed {
  proved require covers_guesses(ends, sound_doubts)
  claim covers_partners(ends, result.miss_doubts)

  var miss_doubts = copy sound_doubts
  var taken_rhymes = Map<Rhyme, Taken>(), taken_letters = Map<Int, Taken>()
  for at, end in ends {
    invariant miss_doubts.size == ends.size
    invariant every letter, how in taken_letters {
      how is :by_guess or not is_set_by_guess(ends, letter)
    }

    invariant every line in 0..at {
      if ends[line].slot.letter is some(letter) and is_set_by_guess(ends, letter) {
        taken_letters.has(letter)
          and (miss_doubts[line] or taken_rhymes.get(chosen_rhyme(ends[line])) is some(:for_sure))
      }
    }

    invariant every sound, how in taken_rhymes {
      how is :by_guess or any other in ends {
        chosen_rhyme(other) == sound
          and not other.is_guessed
          and other.slot.letter is some(letter)
          and not is_set_by_guess(ends, letter)
      }
    }

    letter = end.slot.letter else continue
    (letter_taken, rhyme_taken) = (taken_letters.get(letter), taken_rhymes.get(chosen_rhyme(end)))

    // If either is taken for sure, this line settles nothing, however the guesses turn out.
    if letter_taken is some(:for_sure) { continue }
    if rhyme_taken is some(:for_sure) and not sound_doubts[at] { continue }

    miss_doubts[at] = sound_doubts[at] or letter_taken is not none or rhyme_taken is not none
    how: Taken = if miss_doubts[at] { :by_guess } else { :for_sure }
    taken_letters[letter] = how
    take_rhymes(edit taken_rhymes, end, sound_doubts[at], how)
  }

  Followed { miss_doubts, taken_rhymes }
}

// Takes the line's rhyme, if it's free. A line whose sound is in doubt might take any of its
// rhymes, and so takes them all by a guess.
fn take_rhymes(edit taken: Map<Rhyme, Taken>, end: LineEnd, is_sound_doubted: Bool, how: Taken) {
  claim every sound, was in old taken { taken.get(sound) == was }
  claim every sound, now in taken {
    now is :by_guess
      or (old taken).has(sound)
      or (sound == chosen_rhyme(end) and how is :for_sure and not is_sound_doubted)
  }

  if is_sound_doubted {
    for sound in possible_rhymes(end) { _ = taken.get_or_insert(sound, :by_guess) }
  } else {
    _ = taken.get_or_insert(chosen_rhyme(end), how)
  }
}

// A line's sound is in doubt if it's guessed, or if a guess had a say in choosing it.
fn of_sounds(ends: [LineEnd]) -> List<Bool> {
  claim covers_guesses(ends, result)
  claim if not ends.any(end => end.is_guessed) { not result.has(true) }

  var doubts = ends.map(end => end.is_guessed)
  if not doubts.has(true) { return doubts }

  var guessed_rhymes = Set<Rhyme>(), guessed_letters = Set<Int>()
  for end in ends {
    if not end.is_guessed { continue }
    guessed_rhymes.extend(possible_rhymes(end))
    if end.slot.letter is some(letter) { guessed_letters.add(letter) }
  }

  // Whichever sound a line takes, others may have to make room for it, above it or below.
  var has_spread = true
  while has_spread {
    has_spread = false
    for at, end in ends {
      if doubts[at] or end.rhymes.size < 2 { continue }
      if possible_rhymes(end).any(sound => guessed_rhymes.has(sound))
          or (end.slot.letter is some(letter) and guessed_letters.has(letter)) {
        (doubts[at], has_spread) = (true, true)
        guessed_rhymes.extend(possible_rhymes(end))
      }
    }
  }

  doubts
}
