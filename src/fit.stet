// Searches for a way to say some words in a given number of syllables.
import ./lexicon { Word }
import ./sound { Pronunciation }

// A way to say a line, with one pronunciation for each word.
pub type Reading = List<Pronunciation>

pub spec fn is_reading(words: [Word], reading: [Pronunciation]) -> Bool {
  reading.size == words.size
    and every at in 0..words.size { words[at].entry.pronunciations.has(reading[at]) }
}

pub spec fn total(reading: [Pronunciation]) -> Int { reading.sum(said => said.syllables.size) }

// Whether the words can be said in `count` syllables. `covers_every_reading` shows that it misses
// no combination.
pub spec fn can_total(words: [Word], count: Int) -> Bool {
  claim if result { count >= 0 }

  if words.size == 0 { return count == 0 }
  any said in words[0].entry.pronunciations { can_total(words[1..], count - said.syllables.size) }
}

pub proof fn covers_every_reading(words: [Word], reading: [Pronunciation]) {
  claim if is_reading(words, reading) { can_total(words, total(reading)) }

  if words.size > 0 and is_reading(words, reading) {
    covers_every_reading(words[1..], reading[1..])
  }
}

spec fn are_totals(totals: Set<Int>, words: [Word], limit: Int) -> Bool {
  every count: Int {
    totals.has(count) == (count <= limit and can_total(words, count))
  }
}

// Given the totals that the words after the first can make, returns those that they all can.
fn add_first_word(words: [Word], rest: Set<Int>, limit: Int) -> Set<Int> {
  proved require words.size > 0 and are_totals(rest, words[1..], limit)
  claim are_totals(result, words, limit)

  choices = words[0].entry.pronunciations
  var totals = Set<Int>()
  for at, said in choices {
    invariant every count: Int {
      totals.has(count)
        == (count <= limit
          and any tried in choices[..at] { rest.has(count - tried.syllables.size) })
    }

    totals.add_all(shifted(rest, said.count(), limit))
  }

  totals
}

fn shifted(totals: Set<Int>, by: Size, limit: Int) -> Set<Int> {
  claim every count: Int {
    result.has(count) == (count <= limit and totals.has(count - by))
  }

  var moved = Set<Int>()
  for count in totals {
    invariant every sum: Int {
      moved.has(sum) == (sum <= limit and totals.has(sum - by) and not _rest.has(sum - by))
    }

    if count + by <= limit { moved.add(count + by) }
  }

  moved
}

// Item n has the totals, up to the limit, that the last n words can make.
fn totals_from_end(words: [Word], limit: Int) -> List<Set<Int>> {
  proved require limit >= 0
  claim result.size == words.size + 1
  claim every n in 0..result.size { are_totals(result[n], words[words.size - n..], limit) }

  var table: List<Set<Int>> = [Set.of([0])]
  for done in 0..words.size {
    table.push(add_first_word(words[words.size - done - 1..], table[done], limit))
  }

  table
}

// Returns a reading of exactly `count` syllables, if there is one. Each word in turn keeps its most
// usual pronunciation that leaves a total that the rest can make, so no combination is ever
// retried.
pub fn find_reading(words: [Word], count: Int) -> Reading? {
  claim (result is not none) == can_total(words, count)
  claim if result is some(found) { is_reading(words, found) and total(found) == count }

  if count < 0 { return none }
  table = totals_from_end(words, count)
  if not table[words.size].has(count) { return none }

  var reading = List<Pronunciation>(), left = count
  for at, word in words {
    invariant is_reading(words[..at], reading) and total(reading) + left == count
    invariant left <= count and can_total(words[at..], left)

    rest = table[words.size - at - 1]
    chosen = word.entry.pronunciations.first_where(choice => rest.has(left - choice.count()))
    prove chosen is not none  // So the panic below can't happen.
    said = chosen else panic("the table has a total that the words can't make")
    reading.push(said)
    left -= said.count()
  }

  reading
}
