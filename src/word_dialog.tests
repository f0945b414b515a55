import ./desk { Desk }
import ./keyboard { correct_to, ctrl_x, escape }

test "a correction changes every use of the word" {
  var editor = Desk("PERSEPHONE, come back to me\nthe sea\no Persephone", "x; 8 2 5; AAA")
  expect editor.press("").contains("1 fit? · 1 rhyme missed?")
  screen = editor.press(correct_to("per-SEF-uh-nee"))
  expect screen.contains("3 fit\n") and screen.contains("Persephone (yours): per-SEF-uh-nee")
  expect editor.underlined() == [] and not screen.contains("?")
}

test "a correction that has its hyphen before an r rhymes as it sounds" {
  var editor = Desk("hurry\nmerry\nKerry", "x; ; ABB")
  expect not editor.press(correct_to("KEH-ree")).contains("missed")
}

test "the dialog starts from the guess, which Enter confirms" {
  var editor = Desk("spire")
  screen = editor.press("\t")
  expect screen.contains("SPY-er, SPYR") and screen.contains("2 syllables  / ˘  rhymes with admire")
  expect editor.press("\r").contains("spire (yours)")
}

test "a bad respelling is explained, and Escape changes nothing" {
  var editor = Desk("toves")
  expect editor.press(correct_to("TOVES")).contains("with one vowel from the key")
  expect editor.press(escape).contains("toves (a guess)")
  expect editor.state.book.corrections.is_empty() and editor.state.poem.text == "toves"
}

test "a correction can be forgotten" {
  var editor = Desk("fire")
  expect editor.press(correct_to("FYR")).contains("fire (yours): FYR")
  expect editor.press("\t{ctrl_x}").contains("fire (listed): [FY-er] FYR")
}

test "there's nothing to correct on a blank line" {
  var editor = Desk("fire\n")
  expect not editor.press("\t").contains("How do you say")
}

test "a correction rhymes with mother, whether it has TH or DH" {
  var editor = Desk("mother\nsmother", "pair; ; AA")
  screen = editor.press(correct_to(each("SMUDH-er", "SMUTH-er")))
  expect screen.count(" 2     A    │") == 2 and not screen.contains("?")
}

test "breathe doesn't rhyme with beneath" {
  var editor = Desk("breathe\nbeneath", "pair; ; AA")
  expect editor.press("").contains("1 rhyme missed")
}

test "the key shows TH and DH" {
  var editor = Desk("smother")
  expect editor.press("\t").contains("th  breath  dh  breathe")
}
