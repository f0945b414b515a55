import ./word_list

fn guess(word: Str) -> Text { sound.format_all(sound_out(word)) }

test "a silent e makes no syllable, and lengthens the vowel" {
  expect guess("snake") == "SNAYK" and guess("snack") == "SNAK"
  expect guess("thistle") == "THI-sul" and guess("cradle") == "KRAY-dul"
}

test "endings and prefixes move the stress" {
  expect guess("lantern") == "LAN-tern"
  expect guess("vibration") == "vib-RAY-shun"
  expect guess("fragility") == "fra-JI-li-tee"
  expect guess("serene") == "ser-EEN"
  expect guess("lagoon") == "la-GOON"
  expect guess("explode") == "eksp-LOHD"
}

test "vowels that can run together count two ways" {
  expect guess("spire") == "SPY-er, SPYR"
  expect guess("oblivious") == "ob-LI-vee-us, ob-LI-vyus"
}

test "a word with no vowel is one syllable" { expect guess("hmm") == "UM" }

// The list is mostly there for the words that break the rules, so this is a hard sample.
test "the rules agree with most of the built-in list" {
  var counts = 0, stresses = 0, rhymes = 0
  for word, listed in word_list.words {
    guessed = sound_out(word)[0]
    beats = guessed.syllables.map(syllable => syllable.is_stressed)
    if listed.any(said => said.count() == guessed.count()) { counts += 1 }
    if listed.any(said => said.rhyme() == guessed.rhyme()) { rhymes += 1 }
    if listed.any(said => said.syllables.map(syllable => syllable.is_stressed) == beats) {
      stresses += 1
    }
  }

  expect counts * 100 >= word_list.words.size * 92
  expect stresses * 100 >= word_list.words.size * 75
  expect rhymes * 100 >= word_list.words.size * 70
}

type Letter = u8 where 'a' <= it <= 'z'

test "a guess is a respelling that the poet can start from" (letters: List<Letter>) {
  word = letters.map(letter => "{Char(letter)}").join("")
  expect sound.format_all(sound.parse_all(guess(word))) == guess(word)
}
