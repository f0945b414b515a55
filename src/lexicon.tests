fn written(line: Str) -> List<Text> {
  words_in(Map(), line).map(word => "{line[word.start..word.end]}")
}

fn correcting(word: Str, respellings: Str) -> Corrections {
  Map.of_pairs([(key(word), sound.parse_all(respellings))])
}

test "punctuation divides words, apart from an apostrophe inside one" {
  expect written("'Tis o’er—the sun-lit ‘day’, 2 * naïve")
    == ["Tis", "o’er", "the", "sun", "lit", "day", "2", "naïve"]
  expect written("* * * ''") == []
}

test "only a word in the list counts as listed" {
  expect look_up(Map(), "FIRE").source is :listed
  expect look_up(Map(), "fired").source is :guessed
}

test "a correction covers every way of typing the word" {
  corrections = correcting("Zoë’s", "ZOH-eez")
  [word] = words_in(corrections, each("ZOË'S", "zoe\u{308}’s!")) else panic("not one word")
  expect word.entry == Entry { source: :corrected, pronunciations: sound.parse_all("ZOH-eez") }
}

test "a correction replaces what's listed" {
  expect look_up(correcting("fire", "FYR"), "fire").pronunciations == sound.parse_all("FYR")
}

test "a correction improves the guesses that are built on the word" {
  entry = look_up(correcting("Persephone", "per-SEF-uh-nee"), "Persephone's")
  expect entry == Entry { source: :guessed, pronunciations: sound.parse_all("per-SEF-uh-neez") }
}

test "an ampersand is read as and" {
  expect written("the sun & the moon") == ["the", "sun", "&", "the", "moon"]
  expect look_up(Map(), "&") == look_up(Map(), "and")
}

test "a soft hyphen or another kind of apostrophe doesn't make a different word" {
  [word] =
    words_in(Map(), each("some\u{ad}thing", "don´t", "don‘t", "donʼt")) else panic("not one word")
  expect word.entry.source is :listed
}

test "every sign is counted, unless it's named here as silent" {
  silent = "!\"#'()*+,-./:;<=>?[\\]^_`\{|}~"
  keyboard =
    List.filled_by(94, at => Char(u8('!' + at))).filter(char => not unicode.is_letter(char))
  for sign in keyboard + "£€°".char_list() {
    expected = if silent.contains("{sign}") { 2 } else { 3 }
    expect (sign, written("day {sign} night").size) == (sign, expected)
  }
}

test "a word is the same word however it's typed" {
  apostrophe = each("'", "’", "‘", "ʼ", "´", "`")
  unseen = each("", "\u{ad}", "\u{2060}")
  for word in word_list.words.keys() {
    typed = word.chars.map(char => "{char}").join(unseen).replace("'", apostrophe)
    found = words_in(Map(), "{apostrophe}{typed.upper_ascii()}{apostrophe}")
    expect (typed, found.map(each => each.entry)) == (typed, [look_up(Map(), word)])
  }
}

fn pauses(line: Str) -> List<Bool> { words_in(Map(), line).map(word => word.follows_pause) }

test "a stop or a dash is a pause before the next word alone" {
  gap = each(", ", ";", ": ", ". ", "!” ", "? (", "…", "—", " – ", "―", "‒", "--", " - ")
  expect pauses("cold{gap}nothing here") == [false, true, false]
}

test "a hyphen, a quote or a bracket isn't a pause" {
  gap = each(" ", "-", "- ", "‐", "‑", " “", "’ ", " (", " / ")
  expect pauses("cold{gap}nothing here.") == [false, false, false]
}
