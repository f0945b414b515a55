import ./form_helpers { built_in_form }

test "a haiku has three lines, and asks for no rhyme" {
  expect [0, 1, 2, 3].map(index => built_in_form("haiku").slot(index))
    == [Slot { length: 5 }, Slot { length: 7 }, Slot { length: 5 }, Slot { is_extra: true }]
}

test "a sonnet's one length serves for all fourteen lines" {
  expect built_in_form("sonnet").slot(13) == Slot { length: 10, meter: :iambic, letter: 6 }
  expect built_in_form("sonnet").slot(14) == Slot { is_extra: true }
}

test "a ballad starts each stanza with new rhymes" {
  slots = List.filled_by(8, index => built_in_form("ballad").slot(index))
  expect slots.filter_map(slot => slot.letter).map(letter_name).join("") == "ABCBDEFE"
  expect slots.filter_map(slot => slot.length) == [8, 6, 8, 6, 8, 6, 8, 6]
}

test "the built-in forms have their meters" {
  heroic = each("sonnet", "Petrarchan sonnet", "villanelle", "heroic couplets", "blank verse")
  expect built_in_form(heroic).lengths_text() == "iambic 5"
  expect ["ballad", "limerick", "haiku"].map(name => built_in_form(name).lengths_text())
    == ["iambic 4 3", "anapestic 3 3 2 2 3", "5 7 5"]
}

test "free verse asks nothing" (index: Size) { expect free_verse.slot(index) == Slot {} }

test "letters go on past Z" {
  expect [0, 25, 26, 53].map(letter_name) == ["A", "Z", "A2", "B3"]
}

test "a poet can define a form" {
  lengths = each("5 7 5", "5-7-5", " 5, 7,5")
  expect "{define(" mine ", lengths, "aba ", false)}" == "mine; 5 7 5; ABA"
  expect define("pairs", "", "AA", true).slot(2) == Slot { letter: 1, stanza: 1 }
}

test "a form that makes no sense is refused" {
  expect define(" ", "5", "", false) fails :no_name
  expect define(each("a;b", "a\nb"), "5", "", false) fails :bad_name
  expect define("a", each("0", "-5", "five", "99999999999999999999"), "", false) fails :bad_length
  expect define("a", "5", "A1", false) fails :bad_pattern
  expect define("a", "5 7 5", each("AB", "ABAB"), false) fails :uneven
}

test "lengths that begin with a meter count beats" {
  hymn = define("hymn", each("iambic 4 3", " Iambic  4-3", "IAMBIC, 4, 3"), "ABAB", true)
  expect "{hymn}" == "hymn; iambic 4 3; ABAB; repeats"
  expect hymn.slot(0) == Slot { length: 8, meter: :iambic, letter: 0 }
  expect hymn.slot(5) == Slot { length: 6, meter: :iambic, letter: 3, stanza: 1 }
  expect define("a", "dactylic 2", "", false).slot(9) == Slot { length: 4, meter: :dactylic }
  expect define("a", "dactylic 2 2", "", false).slot(2) == Slot { is_extra: true }
}

test "a meter has to be one of the four, and come before some beats" {
  expect define("a", each("spondaic 4", "iamb 5"), "", false) fails :bad_meter
  expect define("a", each("iambic", "Iambic , "), "", false) fails :no_beats
  lengths = each("iambic 0", "iambic five", "5 iambic", "iambic 4 trochaic 3")
  expect define("a", lengths, "", false) fails :bad_length
  expect define("a", "iambic 4 3", "ABA", false) fails :uneven
}

test "beats whose syllables can't be counted are refused" {
  expect define("a", "iambic {Int.max_value()}", "", false) fails :bad_length
  expect define("a", "anapestic {max_beats}", "", false).slot(0).length == max_beats * 3 - 1
}

test "the built-in forms read back as they're saved" {
  for form in built_in { expect Form.read("{form}") == form }
}

test "a poet's form reads back as it's saved" (name: Text, lengths: List<u8>, repeats: Bool) {
  typed = each("", "Anapestic ") + lengths.map(length => "{length}").join(" ")
  form = define(name, typed, each("", " ab ba "), repeats) catch _ { return }
  expect Form.read("{form}") == form
}
