// A line's rhymes are written as letters, so "ab" could end on either of two sounds.
type Sounds = a | b | c | ab | ba | bc | ca | cd | abc
type Wanted = Int where 0 <= it < 4
type SmallPoem = List<(Sounds, Wanted?)> where it.size <= 7

fn is_met(ends: [LineEnd]) -> Bool {
  given = letters(ends, 9)
  every at, end in ends { end.slot.letter is none or end.slot.letter == given[at] }
}

// Tries every combination of the lines' sounds.
fn check_pattern_is_met_if_it_can_be(poem: SmallPoem) {
  var ends = poem.map(((sounds, letter)) => LineEnd {
    slot: Slot { letter },
    rhymes: sounds.name.chars.map(char => "{char}"),
  })

  var all: List<List<LineEnd>> = [[]]
  for end in ends {
    all = all.flat_map(
      start => end.rhymes.map(rhyme => start + [LineEnd { ..end, rhymes: [rhyme] }])
    )
  }

  choose(edit ends)
  expect (poem, is_met(ends)) == (poem, all.any(combination => is_met(combination)))
}

test "four lines meet their pattern whenever some choice of their sounds would" {
  patterns: List<List<Int?>> = [[0, 1, 2, 3], [0, 1, 0, 2], [0, 1, 1, 0], [0, 1, none, none]]
  wanted = each(patterns)
  first = each(Sounds.all)
  for second in Sounds.all {
    for third in Sounds.all {
      for fourth in Sounds.all {
        sounds = [first, second, third, fourth]
        check_pattern_is_met_if_it_can_be(List.filled_by(4, at => (sounds[at], wanted[at])))
      }
    }
  }
}

test "a longer poem meets its pattern whenever some choice of sounds would" (poem: SmallPoem) {
  check_pattern_is_met_if_it_can_be(poem)
}
