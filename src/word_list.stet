// The built-in pronunciations, in a general American accent. Each line of word_list.txt is a word
// and then its respellings, with the usual one first.
import ./sound { Pronunciations }

const source: Str = embed "word_list.txt"

pub const words: Map<Text, Pronunciations> = parse_list(source)

// This runs when the program is built, so a mistake in the list stops the build.
fn parse_list(text: Str) -> Map<Text, Pronunciations> {
  var list = Map<Text, Pronunciations>()
  for line in text.lines() {
    (word, some(respellings)) = line.cut(' ') else panic("no pronunciation in {line}")
    if list.has(word) { panic("{word} is listed twice") }
    list[word] = sound.parse_all(respellings) catch _ { panic("a bad respelling in {line}") }
  }

  list
}

test "fire counts two ways" { expect words["fire"].map(said => said.count()) == [2, 1] }

test "every word of several syllables has a stress" {
  for _, all in words {
    for said in all {
      expect said.count() == 1 or said.syllables.any(syllable => syllable.is_stressed)
    }
  }
}

test "rhymes go by sound, and not by spelling" {
  families = [
    "day grey away",
    "love above of",
    "move prove",
    "through blue knew two you",
    "rough enough",
    "though go snow woe",
    "bough now thou",
    "eyes skies wise",
    "ice twice paradise",
    "word heard bird",
    "fire higher choir desire",
    "weather together",
  ]

  var seen = Set<Text>()
  for family in families {
    rhymes = Set.of(family.words().map(word => words[word][0].rhyme()))
    expect rhymes.size == 1 and not seen.has_any(rhymes)
    seen.add_all(rhymes)
  }
}
