// How a word is said, written as a newspaper would respell it: "FY-er", "per-SEF-uh-nee". Hyphens
// divide the syllables, and capitals mark the stressed ones. The built-in list, the spelling rules
// and the poet all use this one notation.

// `same_as` is the vowel's usual spelling, for one that can be written in several ways. Those with
// an `example` are in the key that the poet sees.
pub data Vowel { spelling: Str, example: Str? = none, same_as: Str? = none }

pub const vowels = [
  Vowel { spelling: "a", example: "cat" },
  Vowel { spelling: "ah", example: "spa" },
  Vowel { spelling: "air", example: "care" },
  Vowel { spelling: "ar", example: "far" },
  Vowel { spelling: "aw", example: "saw" },
  Vowel { spelling: "ay", example: "day" },
  Vowel { spelling: "e", example: "bed" },
  Vowel { spelling: "ee", example: "see" },
  Vowel { spelling: "er", example: "her" },
  Vowel { spelling: "i", example: "sit" },
  Vowel { spelling: "y", example: "sky" },
  Vowel { spelling: "o", example: "hot" },
  Vowel { spelling: "oh", example: "go" },
  Vowel { spelling: "oo", example: "moon" },
  Vowel { spelling: "or", example: "more" },
  Vowel { spelling: "ow", example: "now" },
  Vowel { spelling: "oy", example: "boy" },
  Vowel { spelling: "u", example: "cup" },
  Vowel { spelling: "uu", example: "book" },
  Vowel { spelling: "uh", example: "sofa", same_as: "u" },
  Vowel { spelling: "eh", same_as: "e" },
  Vowel { spelling: "ih", same_as: "i" },
  Vowel { spelling: "eye", example: "ice", same_as: "y" },
  Vowel { spelling: "ur", same_as: "er" },
  Vowel { spelling: "ahr", same_as: "ar" },
  Vowel { spelling: "ayr", same_as: "air" },
  Vowel { spelling: "ohr", same_as: "or" },
]

// The consonants before the vowel, the vowel, and the consonants after it, all in lower case.
pub data Syllable { onset: Text = "", vowel: Text, coda: Text = "", is_stressed: Bool = false }

pub type Syllables = List<Syllable> where it.size > 0
pub data Pronunciation { syllables: Syllables }

// The ways to say one word, with the usual one first.
pub type Pronunciations = List<Pronunciation> where it.size > 0

pub type Problem = empty | bad_syllable(Text)

pub fn Problem.message(self) -> Text {
  match self {
    :empty => "Type how the word is said."
    :bad_syllable("") => "A hyphen needs a syllable on each side."
    :bad_syllable(text) => "Spell \"{text}\" in letters, with one vowel from the key."
  }
}

pub fn is_vowel_letter(letter: u8) -> Bool { letter is 'a' | 'e' | 'i' | 'o' | 'u' }

fn parse_syllable(text: Str) -> Syllable? {
  if not text.bytes.all(letter => letter.is_letter()) { return none }
  lower = text.lower_ascii()

  // A y is the vowel only if there's no other, so that "yes" and "sky" both work.
  start = try (lower.bytes.find_where(is_vowel_letter) else lower.find_last('y'))
  matches = vowels.filter(vowel => lower[start..].starts_with(vowel.spelling))
  longest = try matches.max_by(vowel => vowel.spelling.size)
  coda = lower[start + longest.spelling.size..]
  if coda.bytes.any(letter => is_vowel_letter(letter) or letter is 'y' | 'w') { return none }

  Syllable { onset: lower[..start], vowel: longest.spelling, coda, is_stressed: text != lower }
}

pub fn parse(text: Str) -> Pronunciation {
  var syllables = List<Syllable>()
  for part in text.split('-') {
    syllables.push(parse_syllable(part) else fail Problem.bad_syllable(part))
  }

  Pronunciation { syllables }
}

// Reads pronunciations that are divided by spaces or commas, as in "FY-er, FYR".
pub fn parse_all(text: Str) -> Pronunciations {
  var all = List<Pronunciation>()
  spaced = text.replace(",", " ")
  for part in spaced.words() { all.push_unique(parse(part)) }
  if all.is_empty() { fail Problem.empty }
  all
}

pub fn format_all(all: [Pronunciation]) -> Text { all.map(said => "{said}").join(", ") }

fn Syllable.respelling(self) -> Text {
  letters = "{@onset}{@vowel}{@coda}"
  if @is_stressed { letters.upper_ascii() } else { letters }
}

pub Pronunciation is Shown {
  fn text(self) -> Text { @syllables.map(syllable => syllable.respelling()).join("-") }
}

pub Pronunciation is FromText {
  misfit = "must be a respelling, such as FY-er"

  fn read(text: Str) -> Pronunciation? {
    parse(text) catch _ { none }
  }
}

pub fn Pronunciation.count(self) -> Size { @syllables.size }

pub fn Pronunciation.stresses(self) -> List<Bool> { @syllables.map(each => each.is_stressed) }
pub fn Pronunciation.begins_with_stress(self) -> Bool { @syllables[0].is_stressed }
pub fn Pronunciation.ends_with_stress(self) -> Bool { @syllables[@count() - 1].is_stressed }

pub fn Syllable.usual_vowel(self) -> Text {
  vowels.first_where(vowel => vowel.spelling == @vowel)?.same_as else @vowel
}

// Returns a text that two pronunciations share exactly when they rhyme.
//
// A word that's stressed on its next to last syllable rhymes from there, as "ocean" does with
// "motion". Any other rhymes on its last, which lets "eternity" rhyme with "me", as verse does.
pub fn Pronunciation.rhyme(self) -> Text {
  last = @syllables[@count() - 1]
  if last.is_stressed or @count() == 1 or not @syllables[@count() - 2].is_stressed {
    return plain_sound(last.usual_vowel(), last.coda)
  }

  strong = strong_part(@syllables[@count() - 2], last)
  weak = plain_sound(weak_vowel(last), last.coda)
  run_together(strong, weak) else "{strong}-{weak}"
}

// The stressed vowel and all that stands between it and the next one, wherever the hyphen is.
fn strong_part(stressed: Syllable, next: Syllable) -> Text {
  strong = plain_sound(stressed.usual_vowel(), stressed.coda + next.onset)

  // TH and DH are one sound between two vowels, but "GOD-hed" has no DH.
  if strong.strip_suffix("dh") is some(before) and is_vowel(before) and next.onset != "h" {
    return "{before}th"
  }

  strong
}

// Short vowels sound alike when they have no stress.
fn weak_vowel(unstressed: Syllable) -> Text {
  vowel = unstressed.usual_vowel()
  if vowel is "a" | "e" | "i" | "o" { "u" } else { vowel }
}

// A weak syllable that `begins` so can lose its vowel `after` one of these strong parts, and then
// only the consonants that it `leaves` are said.
data Contraction { after: List<Str>, begins: Str, leaves: Str }

const contractions: List<Contraction> = [
  Contraction { after: vowels.map(vowel => vowel.spelling), begins: "ul", leaves: "l" },  // smile
  Contraction { after: ["y", "ow"], begins: "er", leaves: "r" },  // higher, flower
  Contraction { after: ["oh"], begins: "um", leaves: "m" },  // poem
  Contraction { after: ["ee"], begins: "ung", leaves: "ng" },  // being
  Contraction { after: ["ar"], begins: "unt", leaves: "nt" },  // aren't
  Contraction { after: ["ev", "iv", "eev"], begins: "un", leaves: "n" },  // heaven, given, even
]

// Returns the two parts as one syllable, if they can be said as one. They then rhyme as if they
// were, so "higher" rhymes with "fire" however it's counted.
fn run_together(strong: Str, weak: Str) -> Text? {
  for contraction in contractions {
    if weak.strip_prefix(contraction.begins) is some(rest) and contraction.after.has(strong) {
      return "{strong}{contraction.leaves}{rest}"
    }
  }

  none
}

fn is_vowel(spelling: Str) -> Bool { vowels.any(vowel => vowel.spelling == spelling) }

// The vowel that this one makes with an r after it, if the key has one for that.
table joined_to_r(vowel: Str) -> Str? {
  "ar" or "ah"                => "ar"
  "or" or "o" or "oh" or "aw" => "or"
  "air" or "a" or "ay" or "e" => "air"
  "er" or "u"                 => "er"
  else                        => none
}

// Spells a vowel and the consonants after it in one way, so that "KEH-ree" rhymes with "MAIR-ee".
fn plain_sound(vowel: Str, consonants: Str) -> Text {
  plain = plain_consonants(consonants)
  if plain.strip_prefix("r") is some(rest) and joined_to_r(vowel) is some(joined) {
    return joined + rest
  }

  vowel + plain
}

// Other ways to write a consonant, each with its plain one. They're replaced in this order.
const consonant_spellings = [
  ("tch", "ch"),
  ("c", "k"),
  ("kh", "ch"),  // The row above made this of every CH. So a KH that she types is taken for CH too.
  ("x", "ks"),
  ("ngk", "nk"),
]

// Spells each consonant sound in one way, so that "BACK" rhymes with "LAK".
fn plain_consonants(consonants: Str) -> Text {
  if consonants.size <= 1 and consonants != "c" and consonants != "x" { return consonants }
  var respelled = "{consonants}"
  for (other, usual) in consonant_spellings {
    if respelled.contains(other) { respelled = respelled.replace(other, usual) }
  }

  var plain = ""
  for letter in respelled.chars {
    // A doubled letter is one sound, but "FING-ger" has a g that "SING-er" hasn't.
    is_doubled = plain.ends_with("{letter}") and not plain.ends_with("ng")
    if not is_doubled { plain.push_char(letter) }
  }

  plain
}
