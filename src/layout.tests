import ./form { Slot }
import ./lexicon
import ./word_list

fn measured(text: Str, target: Int?) -> Verse? {
  words = lexicon.words_in(Map(), text)
  if words.is_empty() {
    none
  } else {
    Verse { line: Line(words, target), slot: Slot {}, letter: 0 }
  }
}

fn marks(text: Str, target: Int? = none) -> Text {
  cells = rows(text, measured(text, target), 80)[0]
  cells.map(cell => (cell.mark?.symbol else " ").pad_end(cell.width)).join("").trim_end()
}

fn wrapped_text(text: Str, columns: Int) -> List<Text> {
  rows(text, measured(text, none), columns).map(row => row.map(cell => cell.text).join(""))
}

test "marks stand over the vowels that are sounded" {
  expect marks("a lovely quiet poem") == "˘  /   ˘   /˘   /˘"
  expect marks("sometimes whispered rhythm") == " /   /      /  ˘      /  ˘"
}

// The word, with a capital for each letter that has a mark.
fn marked(word: Str) -> Text {
  cells = rows(word, measured(word, none), 80)[0]
  letters = cells.map(cell => if cell.mark is none { cell.text } else { cell.text.upper_ascii() })
  letters.join("").trim_end()
}

test "a mark stands over the e that's said, and not the silent one" {
  word = each("fArewEll", "mOvemEnt", "cArelEss", "sOmethIng", "EvenIng")
  expect marked(word.lower_ascii()) == word
}

test "an ending doesn't move the marks of a listed word that ends in e" {
  var moved = Set<Text>()
  for stem, all in word_list.words {
    // An ending is only added to a word with a stress, and is otherwise sounded out with it.
    if not stem.ends_with("e") or not all[0].syllables.any(each => each.is_stressed) { continue }
    for ending in "fUl lEss lY mEnt nEss lEsslY lEssnEss".words() {
      if marked(stem + ending.lower_ascii()) != marked(stem) + ending { moved.add(stem) }
    }
  }

  // These have two vowels that aren't said, which is past what the rule can tell.
  expect moved.keys() == ["chocolate", "everywhere", "favorite", "somewhere", "tongue"]
}

test "the marks of a compound, or of a word that drops an e, stand over vowels that are said" {
  words = "sOmewhEre ElsewhEre EverYwhEre thErefOre dIfferEnt dIfferEnce sErEnelY"
  for word in words.words() { expect marked(word.lower_ascii()) == word }
}

test "the rule for a silent e has the limits that README.md gives" {
  expect marked("someone") == "sOmEone" and marked("wavelength") == "wAvElEngth"
  expect marked("create") == "crEatE"
}

test "the marks follow the reading that fits" {
  expect marks("the fire", 3) == "  ˘  / ˘" and marks("the fire", 2) == "  ˘  /"
}

test "a word with more syllables than letters is given room" { expect marks("7 up") == "/˘ /" }

test "a long line wraps between words if it can" {
  expect wrapped_text("the long day wanes", 10) == ["the long ", "day wanes "]
  expect wrapped_text("nightingale", 5) == ["night", "ingal", "e "]
}

test "columns allow for wide characters" {
  laid_out = rows("月é a", none, 80)
  expect locate(laid_out, 5) == (0, 3)
  expect [1, 2, 50].map(column => offset_at(laid_out[0], column)) == [0, 3, 7]
}

test "every syllable has its mark, at any width" (text: Text, target: u8, columns: u8) {
  verse = measured(text, Int(target)) else return
  shown = rows(text, verse, columns).flat_map(row => row.filter_map(cell => cell.mark))
  expect shown.map(mark => mark is :stressed)
    == verse.line.reading.flat_map(said => said.syllables.map(syllable => syllable.is_stressed))
}
