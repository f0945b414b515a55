import ./lexicon { Entry }

fn reading_of(line: Str, count: Int) -> Text? {
  find_reading(lexicon.words_in(Map(), line), count).map(found => sound.format_all(found))
}

test "fire is read whichever way gives the count" {
  expect reading_of("the fire", 3) == "thuh, FY-er" and reading_of("the fire", 2) == "thuh, FYR"
  expect reading_of("the fire", each(-1, 0, 1, 4)) is none
}

test "words keep their usual pronunciations if those fit" {
  expect reading_of("every fire", 4) == "EV-ree, FY-er"
}

test "a count between the least and the most may be out of reach" {
  entry = Entry { source: :corrected, pronunciations: sound.parse_all("LA, LA-la-la") }
  expect find_reading([Word { start: 0, end: 2, entry }], 2) is none
}

test "two hundred doubtful words take no time" {
  expect reading_of("fire ".repeat(200), 301) is not none
}
