// These tests try every small poem. A line's ending is written as its rhymes, a letter for each.

const first_spare = 9

// Its rhyme is chosen later, with the rest of the poem.
fn line_end(rhymes: Str, is_guessed: Bool, letter: Int?) -> LineEnd {
  LineEnd { slot: Slot { letter }, rhymes: rhymes.chars.map(char => "{char}"), is_guessed }
}

fn settled(take ends: List<LineEnd>) -> List<LineEnd> {
  rhyme.choose(edit ends)
  ends
}

// One of the form's letters, or else a spare one. Which spare letter it is says nothing, so that's
// told by the first line that has it and ends in a known word.
type Verdict = of_form(Int) | spare(Int?)

fn letters_of(ends: [LineEnd]) -> List<Int> { rhyme.letters(settled(ends), first_spare) }

fn verdicts(ends: [LineEnd]) -> List<Verdict> {
  letters = letters_of(ends)
  known = List.filled_by(ends.size, at => at).filter(at => not ends[at].is_guessed)
  letters.map(letter => if letter < first_spare {
    Verdict.of_form(letter)
  } else {
    Verdict.spare(known.first_where(at => letters[at] == letter))
  })
}

// Every way that the guesses could turn out, short of making a rhyme that the form doesn't ask for.
fn outcomes(ends: [LineEnd]) -> List<List<LineEnd>> {
  var all: List<List<LineEnd>> = [copy ends]
  for at, end in ends {
    if not end.is_guessed { continue }
    var next = copy all
    for poem in all {
      for sound in ["a", "b", "c", "{at}"] {
        if poem.any(other => other.rhymes.has(sound) and not are_paired(end, other)) { continue }
        var changed = copy poem
        changed[at].rhymes = [sound]
        next.push(changed)
      }
    }

    all = next
  }

  all
}

fn are_paired(a: LineEnd, b: LineEnd) -> Bool {
  a.slot.letter is not none and a.slot.letter == b.slot.letter
}

fn doubts_of(ends: [LineEnd]) -> List<Bool> { of_letters(settled(ends)) }

fn check_plain_letters_stand(ends: [LineEnd]) {
  doubts = doubts_of(ends)
  letters = letters_of(ends)
  for at, letter in letters {
    if letter >= first_spare and letters.find(letter) is some(first) and ends[first].is_guessed {
      expect doubts[at]
    }
  }

  shown = verdicts(ends)
  for outcome in outcomes(ends) {
    for at, verdict in verdicts(outcome) {
      if not doubts[at] { expect (outcome, at, verdict) == (outcome, at, shown[at]) }
    }
  }
}

test "in every poem of three lines, a letter with no question mark survives a correction" {
  wanted: List<Int?> = [none, 0, 1]
  kinds = wanted.flat_map(letter => ["a", "b", "ab"].flat_map(rhymes => [
    line_end(rhymes, false, letter),
    line_end(rhymes, true, letter),
  ]))

  first = kinds[each(0..18)]
  for second in kinds {
    for third in kinds { check_plain_letters_stand([first, second, third]) }
  }
}

type Sounds = a | b | c | ab | bc | ca
type Wanted = Int where 0 <= it < 3
type SmallPoem = List<(Sounds, Bool, Wanted?)> where it.size <= 6

fn ends_of(poem: SmallPoem) -> List<LineEnd> {
  poem.map(((sounds, is_guessed, wanted)) => line_end(sounds.name, is_guessed, wanted))
}

test "in a longer poem, a letter with no question mark survives a correction" (poem: SmallPoem) {
  check_plain_letters_stand(ends_of(poem))
}

test "a guess can sway one word's sound by way of another's" {
  check_plain_letters_stand(ends_of([
    (:b, false, none),
    (:b, false, none),
    (:ca, false, 1),
    (:bc, false, 0),
    (:a, true, none),
  ]))
}

test "a guess can sway a word above it, which makes room for another" {
  ends =
    ends_of([(:bc, false, 0), (:ab, false, 1), (:a, true, 2), (:c, false, none), (:c, false, none)])
  expect settled(ends).map(end => end.rhymes[end.chosen]) == ["c", "b", "a", "c", "c"]
  expect doubts_of(ends) == List.filled(5, true)
}

// Each stanza wants letters of its own, and has its own outcomes, since no other has a say in it.
test "in a later stanza, a line with no question mark stays missed or met" (
  first: SmallPoem,
  second: SmallPoem,
) {
  before = ends_of(first)
  stanza = ends_of(second).map(end => LineEnd {
    ..end,
    slot: Slot { letter: end.slot.letter.map(letter => letter + 3), stanza: 1 },
  })

  doubts = doubts_of(before + stanza)
  shown = misses_of(before + stanza)
  for outcome in outcomes(stanza) {
    for at, is_missed in misses_of(before + outcome) {
      if not doubts[at] { expect (outcome, at, is_missed) == (outcome, at, shown[at]) }
    }
  }
}

fn misses_of(ends: [LineEnd]) -> List<Bool> { rhyme.misses(settled(ends)) }
