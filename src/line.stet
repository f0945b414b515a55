// One line of verse, measured against its length. The margin, the marks and the rhyme all come from
// the one reading that's held here, so they can't disagree.
import ./beat { Beats, is_off, scans }
import ./beat_search { Fit, cannot_fit, is_best }
import ./fit { Reading, can_total, is_reading, total }
import ./lexicon { Word }
import ./meter { Meter }
import ./sound { Pronunciation }

pub type Words = List<Word> where it.size > 0

// `target` is the count that the form asks for, if it asks for one. Under a `meter`, it's the
// shortest length, and a line that fits has `beats`, with `off_count` of its words off them.
pub type Line {
  pub readonly words: Words,
  pub readonly target: Int?,
  pub readonly meter: Meter?,
  pub readonly reading: Reading,
  pub readonly beats: Beats? = none,
  pub readonly off_count: Int = 0,
}
  claim is_reading(@words, @reading)
  claim if @meter is none and @target is some(wanted) and can_total(@words, wanted) {
    total(@reading) == wanted
  }
  claim if @beats is some(beats) {
    @meter is some(meter)
      and @target is some(shortest)
      and is_best(@words, meter, shortest, @reading, beats, @off_count)
  } else {
    @off_count == 0
      and if @meter is some(meter) and @target is some(shortest) {
        cannot_fit(@words, meter, shortest)
      }
  }

// A line that can't fit is read in its usual way.
pub fn Line.new(take words: Words, target: Int?, meter: Meter? = none) -> Line {
  claim result.words == old words and result.target == target and result.meter == meter

  if meter is some(its_meter) and target is some(shortest) {
    found = beat_search.best_fits(words, its_meter, shortest)
    if found.first() is some(Fit { reading, beats, off_count }) {
      return Line { words, target, meter, reading, beats, off_count }
    }
  } else if target is some(wanted) and fit.find_reading(words, wanted) is some(reading) {
    return Line { words, target, meter, reading }
  }

  reading = words.map(word => word.entry.pronunciations[0])
  Line { words, target, meter, reading }
}

pub fn Line.count(self) -> Int {
  claim result == total(@reading)

  @reading.sum(said => said.syllables.size)
}

pub fn Line.fits(self) -> Bool {
  // If any combination of pronunciations gives the count, the line is called a fit.
  claim every other: List<Pronunciation> {
    if @meter is none
        and is_reading(@words, other)
        and @target is some(wanted)
        and total(other) == wanted {
      result
    }
  } by {
    fit.covers_every_reading(@words, other)
  }

  // The poet is never told that it fits unless the reading that she's shown has that count.
  claim if result and @meter is none {
    is_reading(@words, @reading) and @target is some(wanted) and total(@reading) == wanted
  }

  // The same goes for a meter, where a weak ending may follow the count.
  claim if @meter is some(meter) and @target is some(shortest) {
    if result {
      @beats is some(beats) and scans(@words, meter, shortest, @reading, beats)
    } else {
      cannot_fit(@words, meter, shortest)
    }
  }

  if @meter is none { @target == @count() } else { @beats is not none }
}

// The length that the line fits, or else the nearest one.
pub fn Line.length(self) -> Int? {
  if @beats is some(beats) { return beats.length }
  shortest = try @target
  meter = @meter else return shortest
  @count().clamp(shortest, meter.longest_length(shortest))
}

// The syllables after the last beat, in a line that fits a meter.
pub fn Line.weak_ending(self) -> Int {
  if @beats is some(beats) { @count() - beats.length } else { 0 }
}

pub fn Line.is_off_beat(self) -> Bool {
  // It's off the beat only if every way of saying its words that fits has a word off the beat.
  claim if result and @meter is some(meter) and @target is some(shortest) {
    every other: Reading {
      every beats: Beats {
        if scans(@words, meter, shortest, other, beats) {
          any at in 0..@words.size { is_off(beats, @words, other, at) }
        }
      }
    }
  }

  // It goes by the reading that's shown, and only a line that fits a meter is judged.
  claim result
    == (@beats is some(beats) and any at in 0..@words.size { is_off(beats, @words, @reading, at) })
  claim if @meter is none { not result }

  @off_count > 0
}

// Says of each word whether it's off the beat.
pub fn Line.words_off_beat(self) -> List<Bool> {
  claim result.size == @words.size
  claim every at, is_found in result {
    is_found == (@beats is some(beats) and is_off(beats, @words, @reading, at))
  }

  beats = @beats else return List.filled(@words.size, false)
  beats.words_off(@words, @reading)
}

pub fn Line.has_guess(self) -> Bool {
  claim result == any word in @words { word.entry.source is :guessed }

  @words.any(word => word.is_guessed())
}

pub fn Line.last_word(self) -> read Word { @words[@words.size - 1] }

pub fn Line.rhyme(self) -> Text {
  // It's the rhyme of the reading that's shown, and not of the word's usual pronunciation.
  claim @reading.last() is some(said) and result == said.rhyme()

  @reading[@words.size - 1].rhyme()
}

// Whether the word has ways that are measured differently: by their counts, or under a meter by
// their stresses.
pub fn Line.has_choice_in(self, word: Word) -> Bool {
  ways = word.entry.pronunciations
  ways.any(way => way.count() != ways[0].count())
    or (@meter is not none and ways.any(way => way.stresses() != ways[0].stresses()))
}

// A guess earlier in the line counts too if the fit decides how the last word ends, as it does for
// "beloved", or the beat does, as for "present".
pub fn Line.is_rhyme_guessed(self) -> Bool {
  claim if @last_word().is_guessed() { result }
  claim if result { @has_guess() }

  ways = @last_word().entry.pronunciations
  @last_word().is_guessed()
    or (@target is not none
      and @has_guess()
      and @has_choice_in(@last_word())
      and ways.any(way => way.rhyme() != ways[0].rhyme()))
}

// Returns a reading that ends in this way, unless that would cost the line its fit.
fn Line.reading_ending_in(self, ending: Pronunciation) -> Reading? {
  proved require @beats is none and @last_word().entry.pronunciations.has(ending)
  claim if result is some(found) {
    is_reading(@words, found)
      and if @meter is none and @target is some(wanted) and total(@reading) == wanted {
        total(found) == wanted
      }
  }

  last = @words.size - 1
  var reading = if @fits() {
    try fit.find_reading(@words[..last], @count() - ending.count())
  } else {
    copy @reading[..last]
  }

  reading.push(ending)
  reading
}

// Returns this line, and then a rereading for each other rhyme that it could end on, as "wind" can
// rhyme with "sinned" or with "find". None of them has more words off the beat.
pub fn Line.rhyme_choices(self) -> List<Line> {
  claim every choice in result {
    choice.words == @words and choice.target == @target and choice.meter == @meter
  }

  var choices: List<Line> = [self]
  endings = @last_word().entry.pronunciations
  if endings[1..].all(ending => ending.rhyme() == endings[0].rhyme()) { return choices }

  if @beats is not none and @meter is some(meter) and @target is some(shortest) {
    for best in beat_search.best_fits(@words, meter, shortest) {
      other = Line { ..self, reading: best.reading, beats: best.beats, off_count: best.off_count }
      if not choices.any(choice => choice.rhyme() == other.rhyme()) { choices.push(other) }
    }

    return choices
  }

  for ending in endings {
    if choices.any(choice => choice.rhyme() == ending.rhyme()) { continue }
    if @reading_ending_in(ending) is some(reading) { choices.push(Line { ..self, reading }) }
  }

  choices
}
