// Works out which rhyme letters rest on a guess. A letter is a comparison of lines, so it can rest
// on a guess that's in another line.

// How a line ends. `rhymes` has the `chosen` one, and any others that it could have taken.
// `is_guessed` says whether they rest on a guess in the line itself.
pub data Ending { chosen: Text, rhymes: List<Text>, is_guessed: Bool, wanted: Int? }

// This goes through the lines as `rhyme.letters` does, and notes whether each rhyme and each of the
// form's letters was first taken by way of a guess.
pub fn of_letters(ends: [Ending]) -> List<Bool> {
  unsure = of_sounds(ends)
  var by_rhyme = Map<Text, Bool>(), by_letter = Map<Int, Bool>()
  for at, end in ends {
    letter = end.wanted else continue

    // If either is taken for sure, this line settles nothing, however the guesses turn out.
    if by_letter.get(letter) == false or (not unsure[at] and by_rhyme.get(end.chosen) == false) {
      continue
    }

    is_doubtful = unsure[at] or by_letter.has(letter) or by_rhyme.has(end.chosen)
    by_letter[letter] = is_doubtful
    if unsure[at] { doubt_new(edit by_rhyme, end.rhymes) }
    if not by_rhyme.has(end.chosen) { by_rhyme[end.chosen] = is_doubtful }
  }

  for at, end in ends {
    if unsure[at] { doubt_new(edit by_rhyme, end.rhymes) }
    if not by_rhyme.has(end.chosen) { by_rhyme[end.chosen] = unsure[at] }
  }

  List.filled_by(ends.size, at => unsure[at] or by_rhyme[ends[at].chosen])
}

// A line whose sound is in doubt might take any of its rhymes, and not just the chosen one.
fn doubt_new(edit by_rhyme: Map<Text, Bool>, rhymes: [Text]) {
  for rhyme in rhymes {
    if not by_rhyme.has(rhyme) { by_rhyme[rhyme] = true }
  }
}

// A line's sound is in doubt if it's guessed, or if a guess had a say in choosing it.
fn of_sounds(ends: [Ending]) -> List<Bool> {
  var guessed_rhymes = Set<Text>(), guessed_letters = Set<Int>()
  for end in ends {
    if not end.is_guessed { continue }
    guessed_rhymes.extend(end.rhymes)
    if end.wanted is some(letter) { guessed_letters.add(letter) }
  }

  ends.map(end => {
    meets_guess = end.rhymes.any(rhyme => guessed_rhymes.has(rhyme))
      or (end.wanted is some(letter) and guessed_letters.has(letter))
    end.is_guessed or (end.rhymes.size > 1 and meets_guess)
  })
}
