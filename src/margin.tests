import ./desk { Desk, margin_alone }
import ./keyboard { correct_to, ctrl_u, up }
import ./read_back { beside, margins, page_of }

test "the count follows the typing" {
  var editor = Desk(shape: "haiku; 5 7 5")
  expect beside(editor.press("an old"), "an old") == "✗ 2/5 A"
  expect beside(editor.press(" silent pond"), "an old silent pond") == "✓ 5/5 A"
  expect editor.press("\r").contains(" /7 ")
}

test "free verse is counted, and not judged" {
  var editor = Desk("the fire")
  expect beside(editor.press(""), "the fire") == "3 A"
}

test "a count or a letter that rests on a guess has a question mark" {
  var editor = Desk("slithy night\nthe toves", "pair; 3 2")
  expect beside(editor.press(""), "slithy night") == "✓ 3/3 ? A"
  expect beside(editor.press(""), "the toves") == "✓ 2/2 ? B?"
}

test "a letter that rests on another line's guess has a question mark until that's corrected" {
  var editor = Desk("beard\nheard", "pair; ; AA")
  expect beside(editor.press(""), "heard") == "1 A?"
  expect beside(editor.press("{up}{correct_to("BEERD")}"), "heard") == "1 B →A"

  editor = Desk("Persephone\nme", "pair; ; AA")
  expect beside(editor.press(""), "me") == "1 B?→A"
  expect beside(editor.press("{up}{correct_to("per-SEF-uh-nee")}"), "me") == "1 A"
}

test "a missed rhyme shows the letter that was wanted, and an extra line has no length" {
  var editor = Desk("day\nnight\nmoon", "couplet; 1; AA")
  expect beside(editor.press(""), "night") == "✓ 1/1 B →A"
  expect beside(editor.press(""), "moon") == "✗ 1/- C"
}

test "the margin widens for large numbers" {
  var editor = Desk("day\n", "epic; 1 12345; AB")
  screen = editor.press("")
  rules = page_of(screen).map(row => row.margin.char_count())
  expect screen.contains("/12345") and Set.of(rules).size == 1
}

// The counts are written out here, so that the model shares nothing with the code.
table Sample | counts: [Int; 2] {
  moon       | [1, 1]
  silver     | [2, 2]
  fire       | [2, 1]
  memory     | [3, 2]
  family     | [2, 3]
  spire      | [2, 1]
}

type Samples = List<Sample> where 1 <= it.size <= 6
type Target = Int where 1 <= it <= 14

test "the screen agrees with trying every combination" (words: Samples, target: Target) {
  var totals: List<Int> = [0]
  for word in words {
    totals = totals.flat_map(total => word.counts.map(count => total + count))
  }

  text = words.map(word => word.name).join(" ")
  var editor = Desk(text, "one; {target}")
  screen = editor.press("")
  (verdict, count) = if totals.has(target) { ("✓", target) } else { ("✗", totals[0]) }
  expect beside(screen, text).starts_with("{verdict} {count}/{target}")
  expect beside(screen, text).contains("?") == words.has(:spire)

  marks = screen.lines()[1]
  expect marks.count("/") + marks.count("˘") == count
}

// The letters and arrows beside a poem that has one of these words on each line.
fn letters_beside(words: Str, shape: Str) -> Text {
  var editor = Desk(words.replace(" ", "\n"), shape, (80, 60))
  margins(editor.press(""))
    .map(margin => "{margin[margin.bytes.find_where(byte => byte.is_letter()) else 0..]}")
    .join(" ")
}

const couplets = "heroic couplets; 10; AA; repeats"
const ballad = "ballad; 8 6; ABCB; repeats"

test "a later stanza may use a rhyme again, and shows its old letter" {
  expect letters_beside("day way night light say may", couplets) == "A A B B A A"
  expect letters_beside("tree day stone way me say night may", ballad) == "A B C B A B F B"

  var editor = Desk("day\nway\nnight\nlight\nsay\nmay", couplets)
  expect not editor.press("").contains("missed")
}

test "Wordsworth misses no rhyme in Daffodils" {
  ends = "cloud hills crowd daffodils trees breeze shine way line bay glance dance "
    + "they glee gay company thought brought lie mood eye solitude fills daffodils"
  expect not letters_beside(ends, "daffodils; 8; ABABCC; repeats").contains("→")
}

test "an arrow names the letter of the line that set the rhyme in its stanza" {
  expect letters_beside("day way night light say stone", couplets) == "A A B B A C→A"
  expect letters_beside("day night way light stone bone known white", "quatrains; ; ABAB; repeats")
    == "A B A B C C→B C B"

  var editor = Desk("day\nway\nnight\nlight\nsay\nstone", couplets)
  screen = editor.press("")
  expect screen.contains("· 1 rhyme missed\n") and screen.contains("The form wants rhyme A here.")
}

test "an arrow names the form's letter if no line of the stanza has set that rhyme" {
  expect letters_beside("tree day stone way me say day may", ballad) == "A B C B A B B→F B"
}

test "a line that isn't written yet shows the letter that its stanza has set" {
  var editor = Desk("day\nway\nnight\nlight\nsay\n", couplets)
  expect editor.press("").contains("   /10  A    │")
}

test "a form that doesn't repeat can't use a rhyme again" {
  expect letters_beside("day night way light say", "sonnet; 10; ABAB CDCD EFEF GG") == "A B A B A→C"
}

// "Zay" and "zight" are guessed to rhyme with "day" and "night", and "zork" with nothing here.
test "a rhyme that comes back has a question mark if its stanza judges it against a guess" {
  expect letters_beside("day way zay say", couplets) == "A A A? A?"
  expect letters_beside("day way zork say", couplets) == "A A B? A?→B"
  expect letters_beside("day zay say may", couplets) == "A A? A A"
  expect letters_beside("day way say night zay may", "triplets; ; AAA; repeats")
    == "A A A B A?→B A→B"
}

test "a letter that's borrowed from a guess has a question mark, in an arrow or on a blank line" {
  expect letters_beside("day way zight zight night say", couplets) == "A A B? B? B? A?→B"

  var editor = Desk("day\nway\nzay\n", couplets)
  expect editor.press("").contains("   /10  A?   │")
}

test "a line under X is lettered by its sound, and is asked nothing" {
  loose = "loose; ; XAXA"
  expect letters_beside("day night stone light", loose) == "B A C A"
  expect letters_beside("night light stone bright", loose) == "A A B A"
  expect letters_beside("night light stone day", loose) == "A A B C→A"
  expect letters_beside("zork night stone light", loose) == "B? A C A"
}

test "X takes none of a repeating form's letters" {
  expect letters_beside("day night stone light day moon sea soon", "loose; ; XAXA; repeats")
    == "C A D A C B E B"
}

test "a weak ending is counted after the last beat" {
  expect margin_alone("To be, or not to be, that is the question", "iambic 5") == "✓ 10+1/10 A"
  expect margin_alone("Dark behind it rose the forest", "trochaic 4") == "✓ 7+1/7 A"
  expect margin_alone("In the forest of the night", "trochaic 4") == "✓ 7/7 A"
  expect margin_alone("Under the sea", "dactylic 2") == "✓ 4/4 A"
  expect margin_alone("Over the river", "dactylic 2") == "✓ 4+1/4 A"
  expect margin_alone("Over the memory", "dactylic 2") == "✓ 4+1/4 A"
  expect margin_alone("Over the river and", "dactylic 2") == "✓ 4+2/4 A"
  expect margin_alone("beside the fire", "iambic 2") == "✓ 4/4 A"
}

test "a line that can't fit a meter shows all its syllables against the nearest length" {
  expect margin_alone("The summer sun is on the cold gray sea wall", "iambic 5") == "✗ 11/10 A"
  expect margin_alone("The summer sun is on the water", "iambic 5") == "✗ 9/10 A"
  expect margin_alone("The forest in the dark of night", "trochaic 4") == "✗ 8/7 A"
  expect margin_alone("The moon and stars and the sea", "anapestic 3") == "✗ 7/8 A"
  expect margin_alone("And the moon and the stars and the cold sea", "anapestic 3") == "✗ 10/9 A"
}

test "an anapestic line has two lengths, and shows the shorter until it's written" {
  expect margin_alone("And the moon and the stars and the sea", "anapestic 3") == "✓ 9/9 A"

  var editor = Desk(shape: "x; anapestic 3")
  expect editor.press("").contains(" /8 ")
  line = "There once was a man from Nantucket"
  expect beside(editor.press("{line}{correct_to("nan-TUK-it")}"), line) == "✓ 8+1/8 A"
}

test "a weak ending widens the whole margin" {
  var editor = Desk("the day\nthe river\n", "x; iambic 1")
  expect page_of(editor.press("")).map(row => row.margin).filter(margin => not margin.is_blank())
    == ["✓   2/2   A    ", "✓ 2+1/2   B    ", "     /2        "]
}

test "a word keeps the beat even if it then misses its rhyme" {
  var editor = Desk("the day is pleasant", "x; iambic 2; AA")
  var screen = editor.press("{correct_to("PLEZ-unt")}\rI will present")
  expect beside(screen, "the day is pleasant") == "✓ 4+1/4 A"
  expect beside(screen, "I will present") == "✓ 4/4 B →A" and screen.contains("[pri-ZENT]")

  editor = Desk("the day is pleasant", "x; 4; AA")
  screen = editor.press("{correct_to("PLEZ-unt")}\rI will present")
  expect beside(screen, "the day is pleasant") == "✗ 5/4 A"
  expect beside(screen, "I will present") == "✓ 4/4 A"
}

test "a word takes a longer weak ending for the sake of its rhyme" {
  var editor = Desk("my beloved\nin the sea", "x; anapestic 1; AA")
  expect beside(editor.press(""), "my beloved") == "✓ 3/3 A"
  screen = editor.press("{ctrl_u}the covid{correct_to("KUV-id")}")
  expect beside(screen, "my beloved") == "✓ 3+1/3 A" and beside(screen, "the covid") == "✓ 2+1/2 A"
}

// Returns both margins under a form that wants three syllables and a rhyme.
fn as_couplet(first: Str, second: Str) -> (Text, Text) {
  var editor = Desk("{first}\n{second}\n", "x; 3; AA")
  for (word, ways) in [
    ("pale", "PAYL, PAY-ul"),
    ("girl", "GERL, GER-ul"),
    ("gold", "GOHLD, GOH-uld"),
  ] {
    _ = editor.press("{word}{correct_to(ways)}{ctrl_u}")
  }

  screen = editor.press("")
  (beside(screen, first), beside(screen, second))
}

test "a word that she lets count two keeps its rhyme" {
  (first, second) = each(
    ("the white sail", "so pale"),
    ("the moon pale", "so pale"),
    ("the white pearl", "the girl"),
    ("the night cold", "the gold"),
  )
  expect as_couplet(first, second) == ("✓ 3/3 A", "✓ 3/3 A")
}

test "a word that changes its sound to count two loses its rhyme" {
  (first, second) = each(("the long rest", "so blessed"), ("the cold air", "her prayer"))
  expect as_couplet(first, second) == ("✓ 3/3 A", "✓ 3/3 B →A")
}
