// Letters the rhymes, and finds the missed ones. A letter says what a line does rhyme with,
// anywhere in the poem, and where the poem follows the form's pattern, it's the form's own letter.
// A miss is a matter of one stanza.
import ./form { Slot }

// How a line ends, and its place in the form. It could end on any of its `rhymes`, and `chosen` is
// the position of the one that it does. `is_guessed` says whether they rest on a guess in the line
// itself. If so, it might yet have one of those that the guess has `ruled_out`.
pub data LineEnd {
  slot: Slot,
  rhymes: List<Text>,
  chosen: Size = 0,
  is_guessed: Bool = false,
  ruled_out: List<Text> = [],
} where chosen < rhymes.size

pub fn LineEnd.rhyme(self) -> Str { @rhymes[@chosen] }

// Settles which rhyme each line ends on. Each stanza chooses by itself, or else a word in one could
// cause a miss in another.
pub fn choose(edit ends: List<LineEnd>) {
  claim ends.size == (old ends).size
  claim every at, end in ends { end == LineEnd { ..(old ends)[at], chosen: end.chosen } }

  for _, lines in List.filled_by(ends.size, at => at).group_by(at => ends[at].slot.stanza) {
    picks = choose_in_stanza(lines.map(at => ends[at]))
    for index, at in lines { ends[at].chosen = picks[index] }
  }
}

// A line takes the rhyme that most lines with the same wanted letter could share, then the one
// that's kept for that letter, then one that isn't kept for another, and then the one that the
// fewest others could share. A tie goes to the first in the stanza, so that the lines agree.
fn choose_in_stanza(ends: [LineEnd]) -> List<Size> {
  var by_letter = Map<(Int?, Text), Tally>(), in_stanza = Map<Text, Int>()
  for end in ends {
    for rhyme in end.rhymes {
      by_letter.get_or_insert((end.slot.letter, rhyme), Tally { order: by_letter.size }).lines += 1
      in_stanza.increment(rhyme)
    }
  }

  // A letter's options are the most shared rhymes of the first line that wants it.
  var options = Map<Int, List<Text>>()
  for end in ends {
    if end.slot.letter is some(letter) and not options.has(letter) {
      most = end.rhymes.map(rhyme => by_letter[(end.slot.letter, rhyme)].lines).max()
      options[letter] = end.rhymes
        .filter(rhyme => most == by_letter[(end.slot.letter, rhyme)].lines)
        .sorted_by(rhyme => in_stanza[rhyme])
    }
  }

  var kept_for = Map<Text, Int>()
  for letter, _ in options {
    var tried = Set<Text>()
    _ = keep_rhyme_for(letter, options, edit kept_for, edit tried)
  }

  ends.map(
    end => end.rhymes.find_min_by(rhyme => {
      tally = by_letter[(end.slot.letter, rhyme)]
      holder = if end.slot.letter is none { none } else { kept_for.get(rhyme) }
      (-tally.lines, holder != end.slot.letter, holder is not none, in_stanza[rhyme], tally.order)
    }) else panic("a line has no rhyme")
  )
}

data Tally { order: Int, lines: Int = 0 }

// Keeps a rhyme for this letter alone, and returns false if it can't. If none of its options is
// free, it takes one from a letter that can be given another. That's a search for an augmenting
// path, so every letter gets a rhyme of its own if there's any way to do it.
fn keep_rhyme_for(
  letter: Int,
  options: Map<Int, List<Text>>,
  edit kept_for: Map<Text, Int>,
  edit tried: Set<Text>,
) -> Bool {
  for rhyme in options[letter].sorted_by(each => kept_for.has(each)) {
    if tried.has(rhyme) { continue }
    tried.add(rhyme)
    holder = kept_for.get(rhyme)
    if holder is some(other) and not keep_rhyme_for(other, options, edit kept_for, edit tried) {
      continue
    }

    kept_for[rhyme] = letter
    return true
  }

  false
}

// Whether two lines of a stanza rhyme though the form parts them, or don't though it pairs them.
pub spec fn clash(a: Slot, b: Slot, do_rhyme: Bool) -> Bool {
  a.stanza == b.stanza
    and a.letter is not none
    and b.letter is not none
    and (a.letter == b.letter) != do_rhyme
}

// Each line that's been judged is missed exactly when it clashes with one above it that isn't.
pub spec fn blames_clashes(ends: [LineEnd], missed: [Bool]) -> Bool {
  missed.size <= ends.size and every at in 0..missed.size {
    missed[at] == any above in 0..at {
      not missed[above]
        and clash(ends[above].slot, ends[at].slot, ends[above].rhyme() == ends[at].rhyme())
    }
  }
}

// Says of each line whether it misses its rhyme. The first line that can sets each of the form's
// letters, and the rest are judged against it.
pub fn misses(ends: [LineEnd]) -> List<Bool> {
  claim result.size == ends.size
  claim blames_clashes(ends, result)

  // The lines that have met their rhymes, by their stanzas and their letters or rhymes.
  var by_letter = Map<(Int?, Int), Size>(), by_rhyme = Map<(Int?, Text), Size>()
  var missed = List<Bool>()
  for at, end in ends {
    invariant missed.size == at and blames_clashes(ends, missed)
    invariant every key, line in by_letter {
      line < at
        and not missed[line]
        and ends[line].slot.stanza == key.0
        and ends[line].slot.letter == key.1
    }

    invariant every key, line in by_rhyme {
      line < at
        and not missed[line]
        and ends[line].slot.letter is not none
        and ends[line].slot.stanza == key.0
        and ends[line].rhyme() == key.1
    }

    invariant every line in 0..at {
      if ends[line].slot.letter is some(letter) and not missed[line] {
        by_letter.get((ends[line].slot.stanza, letter)) is some(a)
          and ends[a].rhyme() == ends[line].rhyme()
          and by_rhyme.get((ends[line].slot.stanza, ends[line].rhyme())) is some(b)
          and ends[b].slot.letter == letter
      }
    }

    letter = end.slot.letter else {
      missed.push(false)
      continue
    }

    place = (end.slot.stanza, letter)
    sound = (end.slot.stanza, end.rhyme())
    is_missed = (by_letter.get(place) is some(partner) and ends[partner].rhyme() != end.rhyme())
      or (by_rhyme.get(sound) is some(rival) and ends[rival].slot.letter != letter)
    missed.push(is_missed)
    if not is_missed { (by_letter[place], by_rhyme[sound]) = (at, at) }
  }

  missed
}

// The letters that have been given out. No two rhymes have the same one.
type Lettering { letters: Map<Text, Int> = Map(), used: Set<Int> = Set(), next_spare: Int }
  claim every _, letter in @letters { @used.has(letter) }
  claim every letter in @used { letter < @next_spare }
  claim every a, first in @letters {
    every b, second in @letters { first != second or a == b }
  }

// Gives the rhyme this letter, unless either is spoken for.
fn Lettering.offer(edit self, rhyme: Str, letter: Int) {
  if @letters.has(rhyme) or @used.has(letter) { return }
  @letters[rhyme] = letter
  @used.add(letter)
  @next_spare = max(@next_spare, letter + 1)
}

// Of the lines that the pattern covers, two rhyme exactly when it gives them the same letter.
pub spec fn follows_pattern(ends: [LineEnd]) -> Bool {
  every a in ends {
    every b in ends {
      a.slot.letter is none
        or b.slot.letter is none
        or (a.slot.letter == b.slot.letter) == (a.rhyme() == b.rhyme())
    }
  }
}

// Each of the form's letters goes to the first new rhyme on a line that wants it. Other rhymes get
// spare letters, from `first_spare` or after the form's.
pub fn letters(ends: [LineEnd], first_spare: Int) -> List<Int> {
  claim result.size == ends.size
  claim every a in 0..ends.size {
    every b in 0..ends.size {
      (result[a] == result[b]) == (ends[a].rhyme() == ends[b].rhyme())
    }
  }

  // A poem that rhymes just as the form asks, with new rhymes throughout, gets the form's letters.
  claim if follows_pattern(ends) {
    every at, end in ends { end.slot.letter is none or end.slot.letter == result[at] }
  }

  var lettering = Lettering { next_spare: first_spare }
  for at, end in ends {
    // So far, a rhyme has a letter only because a line with that rhyme wants it.
    invariant every given, letter in lettering.letters {
      any line in 0..at {
        ends[line].rhyme() == given and ends[line].slot.letter == letter
      }
    }

    invariant every letter in lettering.used {
      any line in 0..at { ends[line].slot.letter == letter }
    }

    invariant if follows_pattern(ends) {
      every line in 0..at {
        ends[line].slot.letter is none
          or lettering.letters.get(ends[line].rhyme()) == ends[line].slot.letter
      }
    }

    if end.slot.letter is some(letter) { lettering.offer(end.rhyme(), letter) }
  }

  spec of_form = lettering.letters
  for end in ends {
    invariant every given, letter in of_form { lettering.letters.get(given) == letter }

    lettering.offer(end.rhyme(), lettering.next_spare)
  }

  ends.map(end => lettering.letters[end.rhyme()])
}
