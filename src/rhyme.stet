// Letters the rhymes, and finds the missed ones. A letter says what a line does rhyme with,
// anywhere in the poem, and where the poem follows the form's pattern, it's the form's own letter.
// A miss is a matter of one stanza.
import ./form { Slot }

// The rhymes that a line could end on, and the letter that the form wants there.
pub data LineEnd { rhymes: List<Text>, wanted: Int?, stanza: Int? = 0 } where rhymes.size > 0

// Returns the position of the rhyme that each line should end on. Each stanza chooses by itself,
// or else a word in one could cause a miss in another.
pub fn choose(ends: [LineEnd]) -> List<Size> {
  var picks = List.filled(ends.size, Size(0))
  for _, lines in List.filled_by(ends.size, at => at).group_by(at => ends[at].stanza) {
    for index, pick in choose_in_stanza(lines.map(at => ends[at])) { picks[lines[index]] = pick }
  }

  picks
}

// A line takes the rhyme that most lines with the same wanted letter could share, then the one
// that's kept for that letter, then one that isn't kept for another, and then the one that the
// fewest others could share. A tie goes to the first in the stanza, so that the lines agree.
fn choose_in_stanza(ends: [LineEnd]) -> List<Size> {
  var by_letter = Map<(Int?, Text), Tally>(), in_stanza = Map<Text, Int>()
  for end in ends {
    for rhyme in end.rhymes {
      by_letter.get_or_insert((end.wanted, rhyme), Tally { order: by_letter.size }).lines += 1
      in_stanza.increment(rhyme)
    }
  }

  // A letter's options are the most shared rhymes of the first line that wants it.
  var options = Map<Int, List<Text>>()
  for end in ends {
    if end.wanted is some(letter) and not options.has(letter) {
      most = end.rhymes.map(rhyme => by_letter[(end.wanted, rhyme)].lines).max()
      options[letter] = end.rhymes
        .filter(rhyme => most == by_letter[(end.wanted, rhyme)].lines)
        .sorted_by(rhyme => in_stanza[rhyme])
    }
  }

  var kept_for = Map<Text, Int>()
  for letter, _ in options {
    var tried = Set<Text>()
    _ = keep_rhyme_for(letter, options, edit kept_for, edit tried)
  }

  ends.map(
    end => end.rhymes.find_min_by(rhyme => {
      tally = by_letter[(end.wanted, rhyme)]
      holder = if end.wanted is none { none } else { kept_for.get(rhyme) }
      (-tally.lines, holder != end.wanted, holder is not none, in_stanza[rhyme], tally.order)
    }) else panic("a line has no rhyme")
  )
}

data Tally { order: Int, lines: Int = 0 }

// Keeps a rhyme for this letter alone, and returns false if it can't. If none of its options is
// free, it takes one from a letter that can be given another. That's a search for an augmenting
// path, so every letter gets a rhyme of its own if there's any way to do it.
fn keep_rhyme_for(
  letter: Int,
  options: Map<Int, List<Text>>,
  edit kept_for: Map<Text, Int>,
  edit tried: Set<Text>,
) -> Bool {
  for rhyme in options[letter].sorted_by(each => kept_for.has(each)) {
    if tried.has(rhyme) { continue }
    tried.add(rhyme)
    holder = kept_for.get(rhyme)
    if holder is some(other) and not keep_rhyme_for(other, options, edit kept_for, edit tried) {
      continue
    }

    kept_for[rhyme] = letter
    return true
  }

  false
}

// Whether two lines of a stanza rhyme though the form parts them, or don't though it pairs them.
pub spec fn clash(a: Slot, b: Slot, do_rhyme: Bool) -> Bool {
  a.stanza == b.stanza
    and a.letter is not none
    and b.letter is not none
    and (a.letter == b.letter) != do_rhyme
}

// Says of each line whether it misses its rhyme. The first line that can sets each of the form's
// letters, and the rest are judged against it.
pub fn misses(rhymes: [Text], slots: [Slot]) -> List<Bool> {
  require slots.size == rhymes.size
  claim result.size == slots.size
  claim every at, slot in slots {
    result[at] == any above in 0..at {
      not result[above] and clash(slots[above], slot, rhymes[above] == rhymes[at])
    }
  }

  // The lines that have met their rhymes, by their stanzas and their letters or rhymes.
  var by_letter = Map<(Int?, Int), Size>(), by_rhyme = Map<(Int?, Text), Size>()
  var missed = List<Bool>()
  for at, slot in slots {
    invariant missed.size == at
    invariant every key, line in by_letter {
      line < at and not missed[line] and slots[line].stanza == key.0 and slots[line].letter == key.1
    }

    invariant every key, line in by_rhyme {
      line < at
        and not missed[line]
        and slots[line].letter is not none
        and slots[line].stanza == key.0
        and rhymes[line] == key.1
    }

    invariant every line in 0..at {
      if slots[line].letter is some(letter) and not missed[line] {
        by_letter.get((slots[line].stanza, letter)) is some(a)
          and rhymes[a] == rhymes[line]
          and by_rhyme.get((slots[line].stanza, rhymes[line])) is some(b)
          and slots[b].letter == letter
      }
    }

    invariant every line in 0..at {
      missed[line] == any above in 0..line {
        not missed[above] and clash(slots[above], slots[line], rhymes[above] == rhymes[line])
      }
    }

    letter = slot.letter else {
      missed.push(false)
      continue
    }

    place = (slot.stanza, letter)
    sound = (slot.stanza, rhymes[at])
    is_missed = (by_letter.get(place) is some(partner) and rhymes[partner] != rhymes[at])
      or (by_rhyme.get(sound) is some(rival) and slots[rival].letter != letter)
    missed.push(is_missed)
    if not is_missed { (by_letter[place], by_rhyme[sound]) = (at, at) }
  }

  missed
}

// The letters that have been given out. No two rhymes have the same one.
type Lettering { letters: Map<Text, Int> = Map(), used: Set<Int> = Set(), next_spare: Int }
  claim every _, letter in @letters { @used.has(letter) }
  claim every letter in @used { letter < @next_spare }
  claim every a, first in @letters {
    every b, second in @letters { first != second or a == b }
  }

// Gives the rhyme this letter, unless either is spoken for.
fn Lettering.offer(edit self, rhyme: Str, letter: Int) {
  if @letters.has(rhyme) or @used.has(letter) { return }
  @letters[rhyme] = letter
  @used.add(letter)
  @next_spare = max(@next_spare, letter + 1)
}

// Of the lines that the pattern covers, two rhyme exactly when it gives them the same letter.
pub spec fn follows_pattern(rhymes: [Text], wanted: [Int?]) -> Bool {
  rhymes.size == wanted.size and every a in 0..rhymes.size {
    every b in 0..rhymes.size {
      wanted[a] is none or wanted[b] is none or (wanted[a] == wanted[b]) == (rhymes[a] == rhymes[b])
    }
  }
}

// Each of the form's letters goes to the first new rhyme on a line that wants it. Other rhymes get
// spare letters, from `first_spare` or after the form's.
pub fn letters(rhymes: [Text], wanted: [Int?], first_spare: Int) -> List<Int> {
  require wanted.size == rhymes.size
  claim result.size == rhymes.size
  claim every a in 0..rhymes.size {
    every b in 0..rhymes.size { (result[a] == result[b]) == (rhymes[a] == rhymes[b]) }
  }

  // A poem that rhymes just as the form asks, with new rhymes throughout, gets the form's letters.
  claim if follows_pattern(rhymes, wanted) {
    every at in 0..rhymes.size { wanted[at] is none or wanted[at] == result[at] }
  }

  var lettering = Lettering { next_spare: first_spare }
  for at, rhyme in rhymes {
    invariant every given, letter in lettering.letters {
      any line in 0..at { rhymes[line] == given and wanted[line] == letter }
    }

    invariant every letter in lettering.used {
      any line in 0..at { wanted[line] == letter }
    }

    invariant if follows_pattern(rhymes, wanted) {
      every line in 0..at {
        wanted[line] is none or lettering.letters.get(rhymes[line]) == wanted[line]
      }
    }

    if wanted[at] is some(letter) { lettering.offer(rhyme, letter) }
  }

  spec of_form = lettering.letters
  for rhyme in rhymes {
    invariant every given, letter in of_form { lettering.letters.get(given) == letter }

    lettering.offer(rhyme, lettering.next_spare)
  }

  rhymes.map(rhyme => lettering.letters[rhyme])
}
