// One line of verse, measured against its length. The margin, the marks and the rhyme all come from
// the one reading that's held here, so they can't disagree.
import ./fit { Reading, can_total, is_reading, total }
import ./lexicon { Word }
import ./sound { Pronunciation }

pub type Words = List<Word> where it.size > 0

// `target` is the count that the form asks for, if it asks for one.
pub type Line {
  pub readonly words: Words,
  pub readonly target: Int?,
  pub readonly reading: Reading,
}
  claim is_reading(@words, @reading)
  claim if @target is some(wanted) and can_total(@words, wanted) { total(@reading) == wanted }

// A line that can't fit is read in its usual way.
pub fn Line.new(take words: Words, target: Int?) -> Line {
  claim result.words == old words and result.target == target

  fitting = if target is some(wanted) { fit.find_reading(words, wanted) } else { none }
  reading = fitting else words.map(word => word.entry.pronunciations[0])
  Line { words, target, reading }
}

pub fn Line.count(self) -> Int {
  claim result == total(@reading)

  @reading.sum(said => said.syllables.size)
}

pub fn Line.fits(self) -> Bool {
  // If any combination of pronunciations gives the count, the line is called a fit.
  claim every other: List<Pronunciation> {
    if is_reading(@words, other) and @target is some(wanted) and total(other) == wanted { result }
  } by {
    fit.covers_every_reading(@words, other)
  }

  // The poet is never told that it fits unless the reading that she's shown has that count.
  claim if result {
    is_reading(@words, @reading) and @target is some(wanted) and total(@reading) == wanted
  }

  @target == @count()
}

pub fn Line.has_guess(self) -> Bool {
  claim result == any word in @words { word.entry.source is :guessed }

  @words.any(word => word.is_guessed())
}

pub fn Line.last_word(self) -> read Word { @words[@words.size - 1] }

pub fn Line.rhyme(self) -> Text {
  // It's the rhyme of the reading that's shown, and not of the word's usual pronunciation.
  claim @reading.last() is some(said) and result == said.rhyme()

  @reading[@words.size - 1].rhyme()
}

// A guess earlier in the line counts too if the fit decides how the last word ends, as it does for
// "beloved".
pub fn Line.is_rhyme_guessed(self) -> Bool {
  claim if @last_word().is_guessed() { result }
  claim if result { @has_guess() }

  ways = @last_word().entry.pronunciations
  @last_word().is_guessed()
    or (@target is not none
      and @has_guess()
      and ways.any(way => way.count() != ways[0].count())
      and ways.any(way => way.rhyme() != ways[0].rhyme()))
}

// Returns a reading that ends in this way, unless that would cost the line its fit.
fn Line.reading_ending_in(self, ending: Pronunciation) -> Reading? {
  proved require @last_word().entry.pronunciations.has(ending)
  claim if result is some(found) {
    is_reading(@words, found)
      and if @target is some(wanted) and total(@reading) == wanted { total(found) == wanted }
  }

  last = @words.size - 1
  var reading = if @fits() {
    try fit.find_reading(@words[..last], @count() - ending.count())
  } else {
    copy @reading[..last]
  }

  reading.push(ending)
  reading
}

// Returns this line, and then a rereading for each other rhyme that it could end on, as "wind" can
// rhyme with "sinned" or with "find".
pub fn Line.rhyme_choices(self) -> List<Line> {
  claim every choice in result { choice.words == @words and choice.target == @target }

  var choices: List<Line> = [self]
  for ending in @last_word().entry.pronunciations {
    if choices.any(choice => choice.rhyme() == ending.rhyme()) { continue }
    if @reading_ending_in(ending) is some(reading) { choices.push(Line { ..self, reading }) }
  }

  choices
}
