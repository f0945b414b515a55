fn rhymes(a: Str, b: Str) -> Bool { parse(a).rhyme() == parse(b).rhyme() }

test "hyphens divide syllables, and capitals stress them" {
  said = parse("per-SEF-uh-nee")
  expect said.syllables.map(syllable => syllable.is_stressed) == [false, true, false, false]
  expect "{said}" == "per-SEF-uh-nee"
}

test "y is a consonant before a vowel, and otherwise a vowel" {
  expect parse("fyoo").syllables == [Syllable { onset: "fy", vowel: "oo" }]
  expect parse("fyr").syllables == [Syllable { onset: "f", vowel: "y", coda: "r" }]
  expect parse("yyks").syllables == [Syllable { onset: "y", vowel: "y", coda: "ks" }]
}

test "a word can have several pronunciations, each listed once" {
  expect format_all(parse_all(" FY-er,FYR  FY-er")) == "FY-er, FYR"
}

test "what isn't a respelling is refused" {
  expect parse_all(" , ") fails :empty
  expect parse_all("FY-") fails :bad_syllable("")
  bad = each("FIRE", "st", "café", "a1", "rain", "new")
  expect parse_all("uh-{bad}") fails :bad_syllable(_)
}

test "words rhyme from their last stressed vowel" {
  expect rhymes("DAY", "uh-WAY") and rhymes("OH-shun", "di-VOH-shun")
  expect not rhymes("LUV", "MOOV") and not rhymes("SING-ing", "WAWK-ing")
  expect not rhymes("HAP-ee", "SEE")
}

test "a last syllable that's far from the stress carries the rhyme" {
  expect rhymes("i-TER-ni-tee", "mee")
}

test "fire rhymes with higher however it's counted" {
  expect rhymes("FYR", "HY-er") and rhymes("OWRZ", "FLOW-erz")
}

test "the other endings that run in do so only after their own sounds" {
  expect rhymes("POH-um", "HOHM") and rhymes("BEE-ing", "BEENG") and rhymes("AR-unt", "ARNT")
  expect rhymes("HEV-un", "SEVN") and rhymes("GIV-un", "DRIVN") and rhymes("EE-vun", "EEVN")
  expect rhymes("FLO-wer", "OWR") and rhymes("POH-umz", "HOHMZ")
  expect not rhymes("UV-un", "UVN") and not rhymes("GOH-ing", "GOHNG")
}

test "a syllable that can't be run in still counts in a rhyme" {
  expect not rhymes("LY-un", "LYN") and not rhymes("FOR-in", "BORN")
  expect not rhymes("myoo-ZEE-um", "SEEM") and not rhymes("LAY-er", "LAY")
}

test "after any stressed vowel, a last ul rhymes as if it were run in, and with nothing else" {
  (start, end) = (each("", "bi-"), each("", "d", "z", "dz", "t"))
  weak = each("ul", "uhl", "el", "il", "ull")
  for vowel in vowels {
    two = "{start}M{vowel.spelling.upper_ascii()}-{weak}{end}"
    for other in vowels {
      one = "S{other.spelling.upper_ascii()}l{end}"
      is_same = (vowel.same_as else vowel.spelling) == (other.same_as else other.spelling)
      expect (two, one, rhymes(two, one)) == (two, one, is_same)
    }
  }
}

test "ul runs in after a vowel's r, wherever the hyphen is" {
  expect rhymes("GERL", each("GER-ul", "GUH-rul", "GUR-rul")) and rhymes("SNARL", "SNAH-rul")
}

test "ul doesn't run in after a consonant, or with a stress of its own" {
  expect not rhymes("PET-ul", "PETL") and not rhymes("PAY-lul", "PAYL")
  expect not rhymes("PAY-UL", "PAYL") and not rhymes("PAY-ul-ee", "PAY-lee")
}

test "a rhyme doesn't depend on how a sound was respelled" {
  expect rhymes("BACK", "LAK") and rhymes("FOX", "ROKS") and rhymes("WITCH", "RICH")
  expect rhymes("HEV-un", "SEH-vin") and rhymes("BURD", "WERD") and rhymes("EYE", "SKY")
  expect rhymes("BET-ter", "LET-er") and not rhymes("RICH", "SIK")
}

test "KH is taken for CH" { expect rhymes("LOKH", "WOCH") and not rhymes("LOKH", "LOK") }

test "finger doesn't rhyme with singer" {
  expect not rhymes("FING-ger", "SING-er") and rhymes("FING-ger", "LING-ger")
  expect rhymes("BIG-ger", "TRIG-er")
}

test "TH and DH are one sound between any two vowels, wherever the hyphen is" {
  between = each("TH-", "DH-", "-th", "-dh")
  for first in vowels {
    start = "M{first.spelling.upper_ascii()}"
    for second in vowels {
      typed = "{start}{between}{second.spelling}"
      expect (typed, rhymes(typed, "{start}TH-{second.spelling}")) == (typed, true)
    }
  }
}

test "TH and DH differ at the end of a word, and beside a consonant" {
  (before, after) = each(("", ""), ("", "-lee"), ("N", "-er"), ("-u", ""))
  for vowel in vowels {
    start = "M{vowel.spelling.upper_ascii()}{before}"
    expect not rhymes("{start}th{after}", "{start}dh{after}")
  }
}

test "a D before an H in the next syllable isn't DH" {
  expect not rhymes("GOD-hed", "POT-hed") and not rhymes("GOD-hed", "GOTH-ed")
}

test "an r that's part of the vowel leaves TH between two vowels" {
  expect rhymes("FAR-ther", each("FAR-dher", "FARDH-er", "FAH-rdher"))
  expect rhymes("NOR-thern", "NAWR-dhern")
}

test "any text is refused, or reads back as it's printed" (text: Text) {
  all = parse_all(text) catch _ { return }
  expect parse_all(format_all(all)) == all
}
