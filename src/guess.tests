import ./word_list

fn guessed(word: Str) -> Pronunciations { guess(word, stem => word_list.words.get(stem)) }
fn said(word: Str) -> Text { sound.format_all(guessed(word)) }

test "an ending sounds as the word before it requires" {
  expect ["gloves", "ghosts", "roses", "heart's"].map(said)
    == ["GLUVZ", "GOHSTS", "ROHZ-iz", "HARTS"]
  expect ["moved", "laughed", "faded", "lov'd"].map(said) == ["MOOVD", "LAFT", "FAYD-id", "LUVD"]
}

test "a stem is found though its spelling changed" {
  expect ["cries", "staring", "starring", "hopelessly", "singer"].map(said)
    == ["KRYZ", "STAIR-ing", "STAR-ing", "HOHP-lis-lee", "SING-er"]
}

test "a stem that counts two ways still does" { expect said("desired") == "di-ZY-erd, di-ZYRD" }

test "a compound is read as its halves" { expect said("heartbreak") == "HART-BRAYK" }

test "digits are read one at a time" { expect said("47") == "FOR-SEV-un" }

test "words that aren't listed get the right count" {
  by_count = [
    "bees steed hiss scraped gnomes thrush glimpsed quenched plagues ow'st dimm'd",
    "ashes lotus stately tangled branches café naïve cursèd moonbeams pavement whispered foxes",
    "nightingale wilderness cathedral tenderly lullabies beckoning umbrella abandoned",
    "melancholy constellation invisible ceremony",
  ]

  for index, words in by_count {
    expect words.words().filter(word => guessed(word)[0].count() != index + 1) == []
  }
}

test "any text gets a guess that the poet can start from" (word: Text) {
  expect sound.parse_all(said(word)) succeeds
}

test "a guess can rhyme with sorrow or sorry" {
  expect guessed("morrow")[0].rhyme() == word_list.words["sorrow"][0].rhyme()
  expect guessed("starry")[0].rhyme() == word_list.words["sorry"][0].rhyme()
}

test "a sign is read by its name" {
  expect ["%", "@", "$", "£", "€", "°"].map(sign => guessed(sign)[0].count()) == [2, 1, 2, 1, 2, 2]
}
