// Judges one reading of a line against the beats of a meter.
import ./fit { is_reading, total }
import ./lexicon { Word }
import ./meter { Meter }
import ./sound { Pronunciation }

// The beats of a line that has `length` syllables up to its last one.
pub data Beats { meter: Meter, length: Int }

// Whether each syllable is stressed, all along the line.
pub spec fn stresses(reading: [Pronunciation]) -> [Bool] {
  claim result.size == total(reading)

  last = reading.last() else return []
  stresses(reading[..reading.size - 1]) + last.syllables.map(syllable => syllable.is_stressed)
}

// A reading fits if it ends at the last beat, or has a stress there and then a weak ending.
pub spec fn fits(beats: Beats, reading: [Pronunciation]) -> Bool {
  line = stresses(reading)
  line.size == beats.length
    or (0 < beats.length < line.size
      and line.size <= beats.length + beats.meter.longest_weak_ending
      and line[beats.length - 1]
      and every at in beats.length..line.size { not line[at] })
}

// Whether this is a way to say the words that fits the meter, at one of the lengths that it allows.
pub spec fn scans(
  words: [Word],
  meter: Meter,
  shortest: Int,
  reading: [Pronunciation],
  beats: Beats,
) -> Bool {
  is_reading(words, reading)
    and beats.meter == meter
    and shortest <= beats.length <= shortest + meter.longest_lead - meter.shortest_lead
    and fits(beats, reading)
}

pub spec fn is_beat(beats: Beats, position: Int) -> Bool {
  position < beats.length and (beats.length - 1 - position) % (beats.meter.gap + 1) == 0
}

// Whether the word has a stress, and none on a beat, when it comes after `start` syllables.
pub spec fn misses(beats: Beats, said: Pronunciation, start: Int) -> Bool {
  (any syllable in said.syllables { syllable.is_stressed })
    and every at, syllable in said.syllables {
      not (syllable.is_stressed and is_beat(beats, start + at))
    }
}

// A word that misses the beat is off it, unless it takes one of the two liberties.
pub spec fn is_off(beats: Beats, words: [Word], reading: [Pronunciation], at: Int) -> Bool {
  0 <= at < reading.size
    and at < words.size
    and misses(beats, reading[at], total(reading[..at]))
    and not (reading[at].begins_with_stress() and (at == 0 or words[at].follows_pause))
    and not (reading[at].syllables.size == 1
      and ((at > 0 and reading[at - 1].ends_with_stress())
        or (at + 1 < reading.size and reading[at + 1].begins_with_stress())))
}

// How many of the first `done` words are off the beat.
pub spec fn count_off(beats: Beats, words: [Word], reading: [Pronunciation], done: Int) -> Int {
  claim result >= 0
  claim (result > 0) == any at in 0..done { is_off(beats, words, reading, at) }

  if done <= 0 { return 0 }
  count_off(beats, words, reading, done - 1)
    + if is_off(beats, words, reading, done - 1) { 1 } else { 0 }
}

// `position` counts the line's syllables from 0.
pub fn Beats.fall_on(self, position: Int) -> Bool {
  claim result == is_beat(self, position)

  position < @length and (@length - 1 - position) % (@meter.gap + 1) == 0
}

// What a word's liberties depend on. It `opens_phrase` if it opens the line or follows a pause.
pub data Place { start: Size, opens_phrase: Bool, is_beside_stress: Bool }

pub fn Beats.is_word_off(self, said: Pronunciation, place: Place) -> Bool {
  claim result
    == (misses(self, said, place.start)
      and not (said.begins_with_stress() and place.opens_phrase)
      and not (said.syllables.size == 1 and place.is_beside_stress))

  if place.opens_phrase and said.begins_with_stress() { return false }
  if place.is_beside_stress and said.count() == 1 { return false }
  for at, syllable in said.syllables {
    if syllable.is_stressed and @fall_on(place.start + at) { return false }
  }

  said.syllables.any(syllable => syllable.is_stressed)
}

// Says of each word whether it's off the beat.
pub fn Beats.words_off(self, words: [Word], reading: [Pronunciation]) -> List<Bool> {
  require reading.size == words.size
  claim result.size == words.size
  claim every at, is_found in result { is_found == is_off(self, words, reading, at) }

  var found = List<Bool>(), start: Size = 0
  for at, said in reading {
    found.push(@is_word_off(said, Place {
      start,
      opens_phrase: at == 0 or words[at].follows_pause,
      is_beside_stress: (at > 0 and reading[at - 1].ends_with_stress())
        or (at + 1 < reading.size and reading[at + 1].begins_with_stress()),
    }))

    start += said.count()
  }

  found
}
