// Letters the rhymes. A letter says what a line does rhyme with, and where the poem follows the
// form's pattern, it's the form's own letter.

// The rhymes that a line could end on, and the letter that the form wants there.
pub data LineEnd { rhymes: List<Text>, wanted: Int? } where rhymes.size > 0

// Returns the position of the rhyme that each line should end on. That's the one that most lines
// with the same wanted letter could share, then the one that's kept for that letter, then one that
// isn't kept for another, and then the one that the fewest others could share. A tie goes to the
// first in the poem, so that the lines agree.
pub fn choose(ends: [LineEnd]) -> List<Size> {
  var by_letter = Map<(Int?, Text), Tally>(), in_poem = Map<Text, Int>()
  for end in ends {
    for rhyme in end.rhymes {
      by_letter.get_or_insert((end.wanted, rhyme), Tally { order: by_letter.size }).lines += 1
      in_poem.increment(rhyme)
    }
  }

  // A letter's options are the most shared rhymes of the first line that wants it.
  var options = Map<Int, List<Text>>()
  for end in ends {
    if end.wanted is some(letter) and not options.has(letter) {
      most = end.rhymes.map(rhyme => by_letter[(end.wanted, rhyme)].lines).max()
      options[letter] = end.rhymes
        .filter(rhyme => most == by_letter[(end.wanted, rhyme)].lines)
        .sorted_by(rhyme => in_poem[rhyme])
    }
  }

  var kept_for = Map<Text, Int>()
  for letter, _ in options {
    var tried = Set<Text>()
    _ = keep_rhyme_for(letter, options, edit kept_for, edit tried)
  }

  ends.map(
    end => end.rhymes.find_min_by(rhyme => {
      tally = by_letter[(end.wanted, rhyme)]
      holder = if end.wanted is none { none } else { kept_for.get(rhyme) }
      (-tally.lines, holder != end.wanted, holder is not none, in_poem[rhyme], tally.order)
    }) else panic("a line has no rhyme")
  )
}

data Tally { order: Int, lines: Int = 0 }

// Keeps a rhyme for this letter alone, and returns false if it can't. If none of its options is
// free, it takes one from a letter that can be given another. That's a search for an augmenting
// path, so every letter gets a rhyme of its own if there's any way to do it.
fn keep_rhyme_for(
  letter: Int,
  options: Map<Int, List<Text>>,
  edit kept_for: Map<Text, Int>,
  edit tried: Set<Text>,
) -> Bool {
  for rhyme in options[letter].sorted_by(each => kept_for.has(each)) {
    if tried.has(rhyme) { continue }
    tried.add(rhyme)
    holder = kept_for.get(rhyme)
    if holder is some(other) and not keep_rhyme_for(other, options, edit kept_for, edit tried) {
      continue
    }

    kept_for[rhyme] = letter
    return true
  }

  false
}

// The letters that have been given out. No two rhymes have the same one.
type Lettering { letters: Map<Text, Int> = Map(), used: Set<Int> = Set(), next_spare: Int }
  claim every _, letter in @letters { @used.has(letter) }
  claim every letter in @used { letter < @next_spare }
  claim every a, first in @letters {
    every b, second in @letters { first != second or a == b }
  }

// Gives the rhyme this letter, unless either is spoken for.
fn Lettering.offer(edit self, rhyme: Str, letter: Int) {
  if @letters.has(rhyme) or @used.has(letter) { return }
  @letters[rhyme] = letter
  @used.add(letter)
  @next_spare = max(@next_spare, letter + 1)
}

// Of the lines that the pattern covers, two rhyme exactly when it gives them the same letter.
pub spec fn follows_pattern(rhymes: [Text], wanted: [Int?]) -> Bool {
  rhymes.size == wanted.size and every a in 0..rhymes.size {
    every b in 0..rhymes.size {
      wanted[a] is none or wanted[b] is none or (wanted[a] == wanted[b]) == (rhymes[a] == rhymes[b])
    }
  }
}

// Each of the form's letters goes to the first new rhyme on a line that wants it. Other rhymes get
// spare letters, from `first_spare` or after the form's.
pub fn letters(rhymes: [Text], wanted: [Int?], first_spare: Int) -> List<Int> {
  require wanted.size == rhymes.size
  claim result.size == rhymes.size
  claim every a in 0..rhymes.size {
    every b in 0..rhymes.size { (result[a] == result[b]) == (rhymes[a] == rhymes[b]) }
  }

  // A poem that rhymes just as the form asks is never told that it missed a rhyme.
  claim if follows_pattern(rhymes, wanted) {
    every at in 0..rhymes.size { wanted[at] is none or wanted[at] == result[at] }
  }

  var lettering = Lettering { next_spare: first_spare }
  for at, rhyme in rhymes {
    invariant every given, letter in lettering.letters {
      any line in 0..at { rhymes[line] == given and wanted[line] == letter }
    }

    invariant every letter in lettering.used {
      any line in 0..at { wanted[line] == letter }
    }

    invariant if follows_pattern(rhymes, wanted) {
      every line in 0..at {
        wanted[line] is none or lettering.letters.get(rhymes[line]) == wanted[line]
      }
    }

    if wanted[at] is some(letter) { lettering.offer(rhyme, letter) }
  }

  spec of_form = lettering.letters
  for rhyme in rhymes {
    invariant every given, letter in of_form { lettering.letters.get(given) == letter }

    lettering.offer(rhyme, lettering.next_spare)
  }

  rhymes.map(rhyme => lettering.letters[rhyme])
}
