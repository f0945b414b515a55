// Guesses how an unknown word is said. It builds on known words where it can, as "loving" does on
// "love", and otherwise goes by the spelling.
import unicode
import ./sound { Pronunciation, Pronunciations, Syllable, is_vowel_letter }
import ./spelling

type EndingSound = plural | past | consonants(Str) | syllable(Str)

// An ending that's `is_sure` is taken off even if what's left is unknown. That suits -ing, but not
// -er, since "ember" doesn't come from "emb".
data Ending { letters: Str, sound: EndingSound, is_sure: Bool = true }

const endings = [
  Ending { letters: "'s", sound: :plural },
  Ending { letters: "'d", sound: :past },
  Ending { letters: "'st", sound: :consonants("st") },
  Ending { letters: "less", sound: :syllable("lis") },
  Ending { letters: "ness", sound: :syllable("nis") },
  Ending { letters: "es", sound: :plural },
  Ending { letters: "s", sound: :plural },
  Ending { letters: "ed", sound: :past },
  Ending { letters: "èd", sound: :syllable("id") },
  Ending { letters: "ing", sound: :syllable("ing") },
  Ending { letters: "ful", sound: :syllable("ful") },
  Ending { letters: "ment", sound: :syllable("munt"), is_sure: false },
  Ending { letters: "ly", sound: :syllable("lee"), is_sure: false },
  Ending { letters: "est", sound: :syllable("ist"), is_sure: false },
  Ending { letters: "eth", sound: :syllable("ith"), is_sure: false },
  Ending { letters: "er", sound: :syllable("er"), is_sure: false },
  Ending { letters: "en", sound: :syllable("un"), is_sure: false },
  Ending { letters: "y", sound: :syllable("ee"), is_sure: false },
]

// Enough for "hope-less-ly".
const max_endings = 2

const digit_names = ["ZEE-roh", "WUN", "TOO", "THREE", "FOR", "FYV", "SIKS", "SEV-un", "AYT", "NYN"]

// The signs that are said aloud, though not always in the same way.
pub table sign_name(sign: Str) -> Str? {
  "%"  => "per-SENT"
  "@"  => "at"
  "$"  => "DOL-erz"
  "£"  => "POWNDZ"
  "€"  => "YOOR-ohz"
  "°"  => "di-GREEZ"
  else => none
}

// The word is in lower case. `known` gives the pronunciations of the words that need no guess.
pub fn guess(word: Str, known: fn(Str) -> Pronunciations?) -> Pronunciations {
  if sign_name(word) is some(name) { return [respelled(name)] }
  from_digits(word)
    else from_known_stem(word, max_endings, known)
    else from_spelling(word, max_endings, known)
}

fn from_digits(word: Str) -> Pronunciations? {
  if word.is_empty() or not word.bytes.all(byte => byte.is_digit()) { return none }
  [respelled(word.bytes.map(digit => digit_names[digit - '0']).join("-"))]
}

fn respelled(text: Str) -> Pronunciation {
  sound.parse(text) catch _ { panic("a bad built-in respelling: {text}") }
}

fn from_known_stem(
  word: Str,
  endings_left: Int,
  known: fn(Str) -> Pronunciations?,
) -> Pronunciations? {
  if known(word) is some(all) { return all }
  if endings_left <= 0 { return none }
  for ending in endings {
    for stem in ending.stems(word) {
      // "Ashes" doesn't come from "as", nor "hiss" from "his".
      if from_known_stem(stem, endings_left - 1, known) is some(all)
          and all[0].syllables.any(syllable => syllable.is_stressed) {
        return all.map(said => ending.added_to(said))
      }
    }
  }

  none
}

fn from_spelling(
  word: Str,
  endings_left: Int,
  known: fn(Str) -> Pronunciations?,
) -> Pronunciations {
  if from_compound(word, known) is some(all) { return all }
  for ending in endings {
    // A silent e gives any ending away, as in "stately".
    is_sure = ending.is_sure or word.ends_with("e{ending.letters}") and ending.letters != "y"
    if endings_left > 0 and is_sure and ending.stems(word).first() is some(stem) {
      return from_spelling(stem, endings_left - 1, known).map(said => ending.added_to(said))
    }
  }

  spelling.sound_out(plain_letters(word))
}

// Shorter halves than this are usually there by accident, as in "carpet".
const min_half = 4
const max_half = 8

// Reads a word such as "starlight" as two known ones.
fn from_compound(word: Str, known: fn(Str) -> Pronunciations?) -> Pronunciations? {
  if not word.is_ascii() { return none }
  for at in min_half..=min(max_half, word.size - min_half) {
    if known(word[..at]) is some(heads) and known(word[at..]) is some(tails) {
      return tails.map(tail => Pronunciation { syllables: heads[0].syllables + tail.syllables })
    }
  }

  none
}

// Returns the words that this ending could have been added to, the likeliest first.
fn Ending.stems(self, word: Str) -> List<Text> {
  base = word.strip_suffix(@letters) else return []
  if base.size < 2 or not base.bytes.any(letter => is_vowel_letter(letter) or letter == 'y') {
    return []
  }

  last = base[base.size - 1]
  if @letters == "s" and last is 's' | 'u' | 'i' { return [] }  // "moss", "lotus", "iris"
  if @letters.starts_with("e") and last == 'e' { return [] }    // "steed", "bees"
  if @letters.starts_with("'") { return ["{base}", "{base}e"] }
  if last == 'i' { return ["{base[..base.size - 1]}y", "{base}e", "{base}"] }
  if @letters[0] is 's' | 'l' | 'n' | 'f' | 'm' { return ["{base}"] }

  // Before a vowel, a stem doubles its last letter ("hopping") or drops its e ("hoping").
  if last.is_letter() and last == base[base.size - 2] {
    return ["{base}", "{base[..base.size - 1]}"]
  }

  if has_dropped_e(base) { return ["{base}e"] }
  ["{base}", "{base}e"]
}

fn has_dropped_e(base: Str) -> Bool {
  require base.size >= 2

  (before, last) = (base[base.size - 2], base[base.size - 1])
  if last is 'c' | 'v' | 'z' | 'u' or (last == 'g' and before != 'n') { return true }
  if last == 'l' and before is 'b' | 'c' | 'd' | 'f' | 'g' | 'k' | 'p' | 't' | 'z' { return true }
  if is_vowel_letter(last) or last is 'w' | 'x' | 'y' { return false }
  is_vowel_letter(before) and base.bytes.count(is_vowel_letter) == 1
}

fn Ending.added_to(self, take said: Pronunciation) -> Pronunciation {
  last = said.count() - 1
  coda = said.syllables[last].coda
  is_voiceless = ends_with_any(coda, "p t k f s th sh ch")
  match @sound {
    :plural if ends_with_any(coda, "s z sh ch zh j x") =>
      said.syllables += respelled("iz").syllables
    :plural => said.syllables[last].coda += if is_voiceless { "s" } else { "z" }
    :past if ends_with_any(coda, "t d") => said.syllables += respelled("id").syllables
    :past => said.syllables[last].coda += if is_voiceless { "t" } else { "d" }
    :consonants(added) => said.syllables[last].coda += added
    :syllable(added) => said.syllables += respelled(added).syllables
  }

  said
}

fn ends_with_any(text: Str, choices: Str) -> Bool {
  choices.words().any(end => text.ends_with(end))
}

// Drops accents, keeping what they say about syllables, and whatever isn't a Latin letter.
fn plain_letters(word: Str) -> Text {
  sounded = if word.strip_suffix("é") is some(start) { "{start}ay" } else { "{word}" }
  decomposed = unicode.nfkd(sounded.replace("ï", "'ee").replace("ë", "'ee"))
  var plain = ""
  for char in decomposed.chars {
    if char is 'a'..='z' | '\'' { plain.push_char(char) }
  }

  plain
}
