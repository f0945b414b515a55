// Why the search misses no reading. Each way that it keeps stands for a real reading of the words
// so far, and each reading that isn't yet too long is in the same state as a way that does no
// worse.
part of beat_search

// The reading of the first `done` words that a trail has chosen.
spec fn chosen(words: [Word], done: Int, trail: Trail) -> [Pronunciation] {
  if done <= 0 or done > words.size { return [] }
  :then(before, choice) = trail else return []
  said = words[done - 1].entry.pronunciations.get(choice) else return []
  chosen(words, done - 1, before.value) + [said]
}

// The syllables since the last stress, up to `long_tail`, if there were `before` ahead of these.
spec fn tail_of(before: Int, line: [Bool]) -> Int {
  if line.size >= 1 and line[line.size - 1] { return 0 }
  if line.size >= 2 and line[line.size - 2] { return 1 }
  if line.size >= 3 and line[line.size - 3] { return 2 }
  min(before + line.size, long_tail)
}

spec fn stands_for(state: State, beats: Beats, words: [Word], reading: [Pronunciation]) -> Bool {
  state.count == total(reading)
    and state.tail == tail_of(long_tail, stresses(reading))
    and state.awaits_stress
      == (reading.size > 0
        and is_off(beats, words, reading, reading.size - 1)
        and reading[reading.size - 1].syllables.size == 1)
}

spec fn is_real(way: Way, beats: Beats, words: [Word], done: Int) -> Bool {
  reading = chosen(words, done, way.trail.value)
  0 <= done <= words.size
    and is_reading(words[..done], reading)
    and stands_for(way.state, beats, words, reading)
    and way.off_count == count_off(beats, words, reading, done)
}

spec fn has_room(beats: Beats, count: Int) -> Bool {
  count <= beats.length + beats.meter.longest_weak_ending
}

spec fn matches(way: Way, beats: Beats, words: [Word], reading: [Pronunciation]) -> Bool {
  stands_for(way.state, beats, words, reading)
    and way.off_count <= count_off(beats, words, reading, reading.size)
}

spec fn cover(ways: [Way], beats: Beats, words: [Word], done: Int) -> Bool {
  0 <= done <= words.size and every reading: Reading {
    if is_reading(words[..done], reading) and has_room(beats, total(reading)) {
      any way in ways { matches(way, beats, words, reading) }
    }
  }
}

// Whether the word is off the beat if it's said next, and nothing follows it.
spec fn lands_off(state: State, beats: Beats, word: Word, said: Pronunciation) -> Bool {
  misses(beats, said, state.count)
    and not (said.begins_with_stress() and (state.count == 0 or word.follows_pause))
    and not (said.syllables.size == 1 and state.tail == 0)
}

spec fn added_off(state: State, beats: Beats, word: Word, said: Pronunciation) -> Int {
  (if lands_off(state, beats, word, said) { 1 } else { 0 })
    - (if state.awaits_stress and said.begins_with_stress() { 1 } else { 0 })
}

spec fn leads_to(state: State, next: State, beats: Beats, word: Word, said: Pronunciation) -> Bool {
  next.count == state.count + said.syllables.size
    and next.tail == tail_of(state.tail, said.syllables.map(syllable => syllable.is_stressed))
    and next.awaits_stress == (lands_off(state, beats, word, said) and said.syllables.size == 1)
}

spec fn is_step(way: Way, next: Way, beats: Beats, word: Word, choice: Int) -> Bool {
  word.entry.pronunciations.get(choice) is some(said)
    and leads_to(way.state, next.state, beats, word, said)
    and next.off_count == way.off_count + added_off(way.state, beats, word, said)
    and next.trail.value is :then(before, last)
    and before == way.trail
    and last == choice
}

// The state is all that it takes to tell what one more word does to a reading.
proof fn one_more_word(
  state: State,
  next: State,
  beats: Beats,
  words: [Word],
  reading: [Pronunciation],
  said: Pronunciation,
) {
  require reading.size < words.size and stands_for(state, beats, words, reading)
  require leads_to(state, next, beats, words[reading.size], said)
  claim stands_for(next, beats, words, reading + [said])
  claim count_off(beats, words, reading + [said], reading.size + 1)
    == count_off(beats, words, reading, reading.size)
      + added_off(state, beats, words[reading.size], said)
}

proof fn step_is_real(way: Way, next: Way, beats: Beats, words: [Word], done: Int, choice: Int) {
  claim if 0 <= done < words.size
      and is_real(way, beats, words, done)
      and is_step(way, next, beats, words[done], choice) {
    is_real(next, beats, words, done + 1)
  }

  if 0 <= done < words.size
      and is_real(way, beats, words, done)
      and is_step(way, next, beats, words[done], choice) {
    reading = chosen(words, done, way.trail.value)
    said = words[done].entry.pronunciations[choice]
    one_more_word(way.state, next.state, beats, words, reading, said)
  }
}

spec fn are_steps(ways: [Way], longer: [Way], beats: Beats, word: Word) -> Bool {
  every next in longer {
    any way in ways {
      any choice in 0..word.entry.pronunciations.size { is_step(way, next, beats, word, choice) }
    }
  }
}

// Whether each of the word's first `choices` has been tried after this way, if there's room for it.
spec fn has_steps(way: Way, choices: Int, longer: [Way], beats: Beats, word: Word) -> Bool {
  every choice, said in word.entry.pronunciations {
    if choice < choices and has_room(beats, way.state.count + said.syllables.size) {
      any next in longer { is_step(way, next, beats, word, choice) }
    }
  }
}

spec fn has_every_step(ways: [Way], longer: [Way], beats: Beats, word: Word) -> Bool {
  every way in ways {
    has_steps(way, word.entry.pronunciations.size, longer, beats, word)
  }
}

proof fn steps_cover(
  ways: [Way],
  longer: [Way],
  beats: Beats,
  words: [Word],
  done: Int,
  reading: Reading,
) {
  require 0 <= done < words.size
  require cover(ways, beats, words, done) and has_every_step(ways, longer, beats, words[done])
  claim if is_reading(words[..done + 1], reading) and has_room(beats, total(reading)) {
    any next in longer { matches(next, beats, words, reading) }
  }

  if is_reading(words[..done + 1], reading) and has_room(beats, total(reading)) {
    start = reading[..done]
    said = reading[done]
    if ways.first_where(each => matches(each, beats, words, start)) is some(way)
        and words[done].entry.pronunciations.find(said) is some(choice) {
      prove any next in longer { is_step(way, next, beats, words[done], choice) }
      if longer.first_where(each => is_step(way, each, beats, words[done], choice)) is some(next) {
        one_more_word(way.state, next.state, beats, words, start, said)
      }
    }
  }
}

spec fn is_ending(state: State, beats: Beats) -> Bool {
  weak = state.count - beats.length
  weak == 0 or (0 < weak <= beats.meter.longest_weak_ending and state.tail == weak)
}

proof fn ends_if_it_fits(beats: Beats, words: [Word]) {
  claim every state: State {
    every reading: Reading {
      if stands_for(state, beats, words, reading) {
        is_ending(state, beats) == fits(beats, reading)
      }
    }
  }
}

proof fn steps_hold(ways: [Way], longer: [Way], beats: Beats, words: [Word], done: Int) {
  require 0 <= done < words.size
  require cover(ways, beats, words, done) and every way in ways { is_real(way, beats, words, done) }
  require are_steps(ways, longer, beats, words[done])
    and has_every_step(ways, longer, beats, words[done])
  claim every next in longer { is_real(next, beats, words, done + 1) }
  claim cover(longer, beats, words, done + 1)

  prove every next in longer {
    every way in ways {
      every choice in 0..words[done].entry.pronunciations.size {
        if is_step(way, next, beats, words[done], choice) { is_real(next, beats, words, done + 1) }
      }
    }
  } by {
    step_is_real(way, next, beats, words, done, choice)
  }

  prove every reading: Reading {
    if is_reading(words[..done + 1], reading) and has_room(beats, total(reading)) {
      any next in longer { matches(next, beats, words, reading) }
    }
  } by {
    steps_cover(ways, longer, beats, words, done, reading)
  }
}

spec fn is_fit(found: Fit, words: [Word]) -> Bool {
  is_reading(words, found.reading)
    and fits(found.beats, found.reading)
    and found.off_count == count_off(found.beats, words, found.reading, words.size)
}

// Whether any reading that fits these beats has as many words off them as one that was found.
spec fn outdo_all(found: [Fit], words: [Word], beats: Beats) -> Bool {
  every reading: Reading {
    if is_reading(words, reading) and fits(beats, reading) {
      any each in found {
        each.off_count <= count_off(beats, words, reading, words.size)
      }
    }
  }
}
