// Searches for the ways to say a line that fit a meter with the fewest words off the beat.
import ./beat { Beats, Place, count_off, fits, is_off, misses, scans, stresses }
import ./fit { Reading, is_reading, total }
import ./lexicon { Word }
import ./meter { Meter }
import ./sound { Pronunciation }

part beat_search_proof

// A reading that fits these beats, and how many of its words are off them.
pub data Fit { reading: Reading, beats: Beats, off_count: Int }

// Whether the reading fits, has `off_count` words off the beat, and no reading that fits has fewer.
pub spec fn is_best(
  words: [Word],
  meter: Meter,
  shortest: Int,
  reading: [Pronunciation],
  beats: Beats,
  off_count: Int,
) -> Bool {
  scans(words, meter, shortest, reading, beats)
    and off_count == count_off(beats, words, reading, words.size)
    and every other: Reading {
      every its_beats: Beats {
        if scans(words, meter, shortest, other, its_beats) {
          off_count <= count_off(its_beats, words, other, words.size)
        }
      }
    }
}

pub spec fn cannot_fit(words: [Word], meter: Meter, shortest: Int) -> Bool {
  every reading: Reading {
    every beats: Beats { not scans(words, meter, shortest, reading, beats) }
  }
}

// The position of the pronunciation that's been chosen for each word so far. Ways that began alike
// share that part.
type Trail = start | then(Frozen<Trail>, Size)

fn Trail.reading(self, words: [Word]) -> Reading {
  claim result == chosen(words, words.size, self)

  var reading = List<Pronunciation>(), rest = self
  for at, word in reverse words {
    invariant chosen(words, at, rest) + reading.reversed() == chosen(words, words.size, self)

    :then(before, choice) = rest else panic("the trail is shorter than the line")
    reading.push(word.entry.pronunciations[choice])
    rest = before.value
  }

  reading.reverse()
  reading
}

// More unstressed syllables than any weak ending has.
const long_tail = 3

type Tail = Int where 0 <= it <= long_tail

// All that the rest of a line can tell about its start. `tail` counts the syllables since the last
// stress, up to `long_tail`. A last word that `awaits_stress` is off the beat unless one comes
// next.
data State { count: Size = 0, tail: Tail = long_tail, awaits_stress: Bool = false }

// A way to say the start of a line. Its `off_count` is what it would be if the line ended here.
data Way { trail: Frozen<Trail>, state: State = State {}, off_count: Int = 0 }

fn tail_after(before: Tail, said: Pronunciation) -> Tail {
  claim result == tail_of(before, said.syllables.map(syllable => syllable.is_stressed))

  var tail = before
  for syllable in said.syllables {
    tail = if syllable.is_stressed { 0 } else { min(tail + 1, long_tail) }
  }

  tail
}

fn Way.then(self, beats: Beats, word: Word, choice: Size) -> Way {
  claim is_step(self, result, beats, word, choice)

  said = word.entry.pronunciations[choice]
  opens_phrase = @state.count == 0 or word.follows_pause
  place = Place { start: @state.count, opens_phrase, is_beside_stress: @state.tail == 0 }
  is_word_off = beats.is_word_off(said, place)
  mends_last = @state.awaits_stress and said.begins_with_stress()
  Way {
    trail: Frozen.of(Trail.then(@trail, choice)),
    state: State {
      count: @state.count + said.count(),
      tail: tail_after(@state.tail, said),
      awaits_stress: is_word_off and said.count() == 1,
    },
    off_count: @off_count + (if is_word_off { 1 } else { 0 }) - (if mends_last { 1 } else { 0 }),
  }
}

fn State.can_end(self, beats: Beats) -> Bool {
  claim result == is_ending(self, beats)

  weak = @count - beats.length
  weak == 0 or (0 < weak <= beats.meter.longest_weak_ending and @tail == weak)
}

// Ways in the same state fare alike from here on, so only the first of the best has to go on. That
// keeps their number in proportion to the line's length.
fn best_in_each_state(take ways: List<Way>) -> List<Way> {
  claim every way in result { (old ways).has(way) }
  claim every way in old ways {
    any kept in result { kept.state == way.state and kept.off_count <= way.off_count }
  }

  if ways.size <= 1 { return ways }
  var best = Map<State, Size>()
  for at, way in ways {
    invariant every state, index in best { index < at and ways[index].state == state }
    invariant every seen in ways[..at] {
      best.get(seen.state) is some(index) and ways[index].off_count <= seen.off_count
    }

    if best.get(way.state) is some(rival) and ways[rival].off_count <= way.off_count { continue }
    best[way.state] = at
  }

  var kept = List<Way>()
  for at, way in ways {
    invariant every _, index in best { index >= at or kept.has(ways[index]) }

    if best.get(way.state) == at { kept.push(way) }
  }

  kept
}

// Goes on from each way by each pronunciation, in order, unless that makes the line too long.
fn extended(ways: [Way], beats: Beats, word: Word) -> List<Way> {
  claim are_steps(ways, result, beats, word) and has_every_step(ways, result, beats, word)

  var longer = List<Way>()
  for at, way in ways {
    for choice, said in word.entry.pronunciations {
      invariant are_steps(ways, longer, beats, word)
        and has_every_step(ways[..at], longer, beats, word)

      if way.state.count + said.count() - beats.length <= beats.meter.longest_weak_ending {
        longer.push(way.then(beats, word, choice))
      }
    }
  }

  longer
}

// The ways aren't thinned out after the last word, since each of its sounds may be needed to rhyme.
fn fits_of(words: [Word], beats: Beats) -> List<Fit> {
  claim every each in result { each.beats == beats and is_fit(each, words) }
  claim outdo_all(result, words, beats)

  var ways: List<Way> = [Way { trail: Frozen.of(Trail.start) }]
  for done, word in words {
    invariant every way in ways { is_real(way, beats, words, done) }
    invariant cover(ways, beats, words, done)

    best = best_in_each_state(ways)
    ways = extended(best, beats, word)
    proof steps_hold(best, ways, beats, words, done)
  }

  proof ends_if_it_fits(beats, words)
  ways
    .filter(way => way.state.can_end(beats))
    .map(way => Fit { reading: way.trail.reading(words), beats, off_count: way.off_count })
}

// The shortest weak ending comes first, and then the usual pronunciations of the earlier words.
fn Fit.rank(self, words: [Word]) -> (Int, List<Int>) {
  (
    @reading.sum(said => said.count()) - @beats.length,
    List.filled_by(words.size, at => {
      words[at].entry.pronunciations.find(@reading[at]) else panic("the word isn't said that way")
    }),
  )
}

// Returns readings that fit with the fewest words off the beat, with the preferred one first. They
// include the preferred one for each way that the last word can be said in such a reading.
pub fn best_fits(words: [Word], meter: Meter, shortest: Int) -> List<Fit> {
  claim every each in result {
    is_best(words, meter, shortest, each.reading, each.beats, each.off_count)
  }

  claim if result.is_empty() { cannot_fit(words, meter, shortest) }

  var found = List<Fit>()
  for length in shortest..meter.longest_length(shortest) + 1 {
    invariant every each in found {
      is_fit(each, words) and scans(words, meter, shortest, each.reading, each.beats)
    }

    invariant every beats: Beats {
      if beats.meter == meter and shortest <= beats.length < length {
        outdo_all(found, words, beats)
      }
    }

    found.append(fits_of(words, Beats { meter, length }))
  }

  if found.size <= 1 { return found }
  fewest = found.map(each => each.off_count).min()
  found.filter(each => fewest == each.off_count).sorted_by(each => each.rank(words))
}
