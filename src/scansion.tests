import ./form_helpers { form_of }

const sonnet_18 = """
  # Sonnet 18

  Shall I compare thee to a summer's day?
  Thou art more lovely and more temperate:
  Rough winds do shake the darling buds of May,
  And summer's lease hath all too short a date;
  Sometime too hot the eye of heaven shines,
  And often is his gold complexion dimm'd;
  And every fair from fair sometime declines,
  By chance or nature's changing course untrimm'd;

  But thy eternal summer shall not fade,
  Nor lose possession of that fair thou ow'st;
  Nor shall death brag thou wander'st in his shade,
  When in eternal lines to time thou grow'st:
    So long as men can breathe or eyes can see,
    So long lives this, and this gives life to thee.
  """

fn verses(poem: Str, shape: Str) -> List<Verse> { scan(poem, form_of(shape), Map()).verses }

// The letters of a poem that has one of these words on each line.
fn lettered(words: Str, pattern: Str) -> Text {
  verses(words.replace(" ", "\n"), "test; ; {pattern}")
    .map(verse => form.letter_name(verse.letter))
    .join("")
}

test "Shakespeare can write a sonnet" {
  all = verses(sonnet_18, "sonnet; 10; ABAB CDCD EFEF GG")
  expect all.map(verse => verse.line.count()) == List.filled(14, 10)
  expect all.all(verse => verse.line.fits() and not verse.breaks_pattern())
}

test "notes, blank lines and ornaments take no place in the form" {
  all = verses("# Pond\nan old silent pond\n\n* * *\nfrog\nsplash\nagain", "haiku; 5 7 5")
  expect all.map(verse => verse.slot.length) == [5, 7, 5, none] and all[3].slot.is_extra
}

test "without a pattern, rhymes are lettered as they come" {
  expect lettered("day night grey moon white", "") == "ABACB"
}

test "a line that breaks the pattern doesn't shift the letters after it" {
  expect lettered("day night moon white sea free", "ABABCC") == "ABDBCC"
  expect lettered("day grey say night", "ABAB") == "AAAB"
}

test "a word with two sounds takes the one that the pattern needs" {
  expect lettered("wind find", "AA") == "AA" and lettered("wind sinned", "AA") == "AA"
  expect lettered("find sinned mind wind", "ABAB") == "ABAB"
  expect lettered("find sinned wind pinned", "ABAB") == "ABAB"
  expect lettered("sinned wind", "AB") == "AB"
  expect lettered("wind find", "") == "AA"
}

test "a word with two sounds leaves a later line the only one that it has" {
  expect lettered("shone stone gone", "ABC") == "ABC"
  expect lettered("read need said bed", "AB") == "ABAA"
}

test "a word with two sounds doesn't make two other words rhyme" {
  expect lettered("find wind sinned", "AAA") == "AAB"
}

test "a rhyme isn't missed because a fit runs a word's last syllable in" {
  poem = each("the child\nlittle child", "the smile\nall the while", "the heaven\none and seven")
  expect verses(poem, "pair; 3; AA").map(verse => (verse.line.fits(), verse.letter))
    == [(true, 0), (true, 0)]
}

// "Beard" is guessed to rhyme with "heard", and "sinned" and "toves" are guesses too.
fn doubted(poem: Str, shape: Str) -> Text {
  verses(poem.replace(" / ", "\n"), "test; {shape}")
    .map(verse => form.letter_name(verse.letter) + if verse.letter_is_guessed { "?" } else { "" })
    .join(" ")
}

test "a letter is in doubt if a guess got it first, or got the letter that the line wants" {
  expect doubted("beard / heard / word", "") == "A? A? A?"
  expect doubted("toves / day / me / grey", "; ABAB") == "A? B C? B"
  expect doubted("day / grey / toves / me", "; ABBB") == "A A B? C?"
}

test "doubt passes on to a line that got its letter because a guess kept another from it" {
  expect doubted("beard / heard / day", "; ABB") == "A? A? B?"
}

test "a guess casts no doubt on what known words have settled" {
  expect doubted("heard / beard / word", "; AAA") == "A A? A"
  expect doubted("day / toves / me", "; AAA") == "A B? C"
  expect doubted("toves / wind / find", "; ABB") == "A? B B"
}

test "a letter is in doubt if a guess chose between its word's two sounds" {
  expect doubted("wind / find / sinned / sinned", "; AAAA") == "A? B? A? A?"
  expect doubted("sinned / wind / find", "") == "A? A? B?"
  expect doubted("slithy beloved / loved", "4 1; AA") == "A? A?"
  expect doubted("silver beloved / loved", "4 1; AA") == "A A"
  expect doubted("slithy fire / higher", "3 1; AA") == "A A"
}

test "a letter is in doubt if a guess put the beat where it chose its word's sound" {
  expect doubted("the toves present / the day they went", "iambic 2; AA") == "A? A?"
  expect doubted("the day present / the day they went", "iambic 2; AA") == "A A"
  expect doubted("the toves present / the day they went", "4; AA") == "A A"
  expect doubted("the slithy wind / the day they find", "iambic 2; AA") == "A A"
}

test "a missed line that shares a spare letter with a guess under X is in doubt" {
  expect doubted("shone / said / sinned / wind", "; XAXA") == "B A C? C?"
}

test "a spare letter is in doubt if a guess kept a line under X from getting it first" {
  expect doubted("sinned / said / wind / find", "; XAXA") == "B? A B? C?"
}

test "a guess casts no doubt on a spare letter that a known word under X got first" {
  expect doubted("need / sinned / stone / wind", "; AA; repeats") == "A C? B C?"
  expect doubted("stone / need / wind / sinned / read / stone / wind / wind", "; XAXA; repeats")
    == "B A C C? A B C C"
}

type Letter = Int where 0 <= it < 4

test "a poem that follows a pattern gets that pattern's letters" (pattern: List<Letter>) {
  typed = pattern.map(letter => form.letter_name(letter)).join("")
  words = pattern.map(letter => ["day", "night", "sea", "moon"][letter]).join(" ")
  expect lettered(words, typed) == typed
}

test "words with two sounds never miss a pattern that some of their sounds would meet" {
  pattern = each("AAB", "ABA", "ABB", "ABC", "ABAB")
  var poems: List<List<Text>> = [[]]
  for _ in pattern.bytes {
    poems = poems.flat_map(start => "wind find sinned day".words().map(word => start + ["{word}"]))
  }

  // "Find" and "sinned" stand for the two sounds of "wind".
  met = poems.filter(
    words => not words.has("wind") and lettered(words.join(" "), pattern) == pattern
  )
  for words in poems {
    can_meet = met.any(plain => every at, word in words {
      word == plain[at] or (word == "wind" and plain[at] != "day")
    })

    expect (words, lettered(words.join(" "), pattern) == pattern) == (words, can_meet)
  }
}

// "Wind", "shone" and "read" have two sounds, and "sinned" is a guess.
type EndWord = wind | find | sinned | shone | stone | gone | read | need | said

fn scan_ends(words: [EndWord], pattern: Str, ending: Str = "") -> List<Verse> {
  verses(words.map(word => word.name).join("\n"), "test; ; {pattern}; {ending}")
}

fn rhymes_and_misses(measured: [Verse]) -> List<(Text, Bool)> {
  measured.map(verse => (verse.line.rhyme(), verse.breaks_pattern()))
}

type EndWords = List<EndWord> where 4 <= it.size <= 16

test "each stanza is read and judged as if it stood alone" (words: EndWords) {
  pattern = each("A", "AA", "AB", "AAB", "ABAB", "ABCB")
  alone = words.chunks(pattern.size).list().flat_map(stanza => scan_ends(stanza, pattern))
  expect rhymes_and_misses(scan_ends(words, pattern, "repeats")) == rhymes_and_misses(alone)
}

test "a guess in one stanza has no say in a word's sound in another" {
  expect doubted("wind / find / sinned / pinned", "; AA; repeats") == "A A B? B?"
}

test "a line under X is never missed, and the rest fare as they would without it" (
  words: EndWords,
) {
  pattern = each("XAXA", "XAXB", "ABXXA", "XABC", "AAXBB", "XX")
  ending = each("", "repeats")
  lines = if ending == "" { words.first_items(pattern.size) } else { words[..] }
  measured = scan_ends(lines, pattern, ending)
  var others = List<Verse>(), other_words = List<EndWord>(), free_rhymes = Set<Text>()
  for at, verse in measured {
    if pattern[at % pattern.size] == 'X' {
      expect not verse.breaks_pattern()
      free_rhymes.extend(verse.line.rhyme_choices().map(way => way.rhyme()))
    } else {
      others.push(verse)
      other_words.push(lines[at])
    }
  }

  without = scan_ends(other_words, pattern.replace("X", ""), ending)
  expect rhymes_and_misses(others) == rhymes_and_misses(without)

  for at, verse in others {
    // A missed line may have a spare letter. A line under X that could have that rhyme may get
    // the letter first, and so has a say in its doubt.
    if verse.breaks_pattern() and free_rhymes.has(verse.line.rhyme()) { continue }
    expect (at, verse.letter_is_guessed) == (at, without[at].letter_is_guessed)
  }
}
