// The meters, which say where a line's beats fall.

// The lead is the syllables before the first beat, and the gap is those between two beats.
pub table Meter | shortest_lead: Int | longest_lead: Int | gap: Int | longest_weak_ending: Int {
  iambic        | 1                  | 1                 | 1        | 1
  trochaic      | 0                  | 0                 | 1        | 1
  anapestic     | 1                  | 2                 | 2        | 2
  dactylic      | 0                  | 0                 | 2        | 2
}

// With any more, a line's syllables couldn't be counted in an Int.
pub const max_beats = Int.max_value() / 3 - 1

// A length is the count of syllables up to the last beat.
pub fn Meter.shortest_length(self, beats: Int) -> Int {
  @shortest_lead + (beats - 1) * (@gap + 1) + 1
}

// A longer lead makes a longer line of the same beats.
pub fn Meter.longest_length(self, shortest: Int) -> Int {
  shortest + @longest_lead - @shortest_lead
}

test "a length counts the syllables up to the last beat" {
  expect Meter.all.map(each => each.shortest_length(1)) == [2, 1, 2, 1]
  expect Meter.all.map(each => each.shortest_length(3)) == [6, 5, 8, 7]
  expect Meter.all.map(each => each.longest_length(each.shortest_length(3))) == [6, 5, 9, 7]
}
