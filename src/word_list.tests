// A listed word is shown as known, so each one is checked here, in its ordinary spelling. A word
// that's added to the list has to agree with these tests too.

// Each line is a set of words that can rhyme. A word that's on no line rhymes with no other.
const families: Str = embed "rhyme_families.txt"

test "listed words rhyme exactly as their families say" {
  var by_rhyme = Map<Text, List<Text>>()
  for word, all in words {
    for said in all { by_rhyme.get_or_insert(said.rhyme(), []).push_unique(word) }
  }

  found = by_rhyme.values().filter(family => family.size > 1).map(each => each.sorted().join(" "))
  expected = families.lines().map(family => "{family}")
  expect found.filter(family => not expected.has(family)) == []
  expect expected.filter(family => not found.has(family)) == []
}

test "a word that counts one or two has the same rhyme either way, unless it's really another sound" {
  var changing = List<Text>()
  for word, all in words {
    if all.any(said => said.count() == 1)
        and all.any(said => said.count() == 2)
        and all.any(said => said.rhyme() != all[0].rhyme()) {
      changing.push(word)
    }
  }

  expect changing == ["aged", "blessed", "learned", "prayer", "winged"]
}

// Other ways that a poet could write the same sounds, by the key that she's shown.
table Respelling | listed: Str | others: Str {
  starry         | "AR-"       | "AH-r AHR- AR-r"
  story          | "OR-"       | "OH-r AW-r OHR- AWR- OR-r"
  merry          | "AIR-"      | "EH-r E-r A-r AY-r EHR- AIR-r"
  more           | "OR"        | "OHR AWR ORR"
  care           | "AIR"       | "AYR EHR"
  her            | "ER"        | "UR UHR ERR"
  ever           | "er"        | "ur uhr"
  drink          | "NK"        | "NGK"
}

test "a listed word keeps its rhyme however its sounds are respelled" {
  way = each(Respelling.all)

  // The ER of "NEER" or "EYERN" and the OR of "POOR" aren't these vowels.
  changed = words.values()
    .flat_map(all => all)
    .filter(
      said => "{said}".contains(way.listed)
        and not ["eer", "eyer", "oor"].any(other => "{said}".lower_ascii().contains(other))
    )

  expect not changed.is_empty()
  for said in changed {
    for other in way.others.words() {
      typed = "{said}".replace(way.listed, other)
      expect (typed, sound.parse(typed).rhyme()) == (typed, said.rhyme())
    }
  }
}

test "sorry and sorrow have the vowel of far, and story has that of more" {
  vowels = ["sorry", "sorrow", "borrow", "story"].map(word => words[word][0].syllables[0].vowel)
  expect vowels == ["ar", "ar", "ar", "or"]
}

// Counts the groups of vowels, apart from a silent e at the end.
fn spelled_count(word: Str) -> Int {
  kinds = word.bytes.map(letter => if "aeiouy".has(letter) { "V" } else { " " }).join("")
  groups = kinds.words().count()
  is_silent = ["e", "es", "ed"].any(end => word.ends_with(end) and kinds.words().last() == "V")
    and not "ble dle ple tle gle".words().any(end => word.ends_with(end))
  if is_silent and groups > 1 { groups - 1 } else { groups }
}

// The words whose spelling doesn't give their counts.
const irregular_counts: List<(List<Int>, Text)> = [
  ([1], "e'en e'er isle ne'er o'er there's tongue weren't"),
  (
    [1, 2],
    """
      aged aren't being blessed bower child choir cruel even fire fires flour flower flowers fuel
      given heaven higher hour hours iron jewel learned liar lyre oil our ours owl poem power prayer
      real seven shower smile sour tired toward towards tower wild winged wire
      """,
  ),
  (
    [2],
    """
      beyond business couldn't create didn't doesn't dying farewell going hundred isn't lion lonely
      lovely maybe naked poet quiet rhythm ruin sacred science shouldn't something sometime sometimes
      somewhere therefore wasn't wicked wouldn't
      """,
  ),
  (
    [2, 3],
    """
      admire beloved chocolate curious desire devour diamond difference different entire evening
      every family favorite fluttering general glimmering glorious history inspire memory murmuring
      mystery natural radiant several temperate various violent violet wandering
      """,
  ),
  ([3], "anyone everything everywhere idea poetry"),
]

test "every listed word has the counts of its spelling, or is a named exception" {
  for word, all in words {
    exception = irregular_counts.first_where(((_, named)) => named.words().has(word))
    expected: List<Int> = if exception is some((counts, _)) {
      counts
    } else {
      [spelled_count(word)]
    }

    found: List<Int> = Set.of(all.map(said => Int(said.count()))).keys().sorted()
    expect (word, found) == (word, expected)
  }
}

// The words that can be said with some other stress than one on the first syllable alone.
const other_stresses: List<(Text, Text)> = [
  (
    "˘",
    """
      a am an and are as at be been but by can could did do does dost doth ere for from had has hast
      hath have he he'd he'll he's her him his i i'd i'll i'm i've if in is it it's its lest me must
      my nor of on or our shall shalt she she'd she'll she's should since so some than that that's the
      thee their them there's they they'd they'll they're they've this thou though through thy till
      tis to twas us was we we'd we'll we're we've were when where which while who whom whose will
      wilt with would ye yet you you'd you'll you're you've your
      """,
  ),
  (
    "//",
    """
      midnight moonlight nowhere someone sometime sometimes somewhere sunlight sunrise sunset
      therefore twilight
      """,
  ),
  (
    "˘/",
    """
      about above across admire afraid again against ago alas alive alone along aloud although amid
      among apart appear arise around aside asleep awake away because become before began begin begun
      behind behold believe belong beloved below beneath beside between beyond cannot compare complete
      content create decay decline delight deny depart desert desire despair devour divine embrace
      enough entire farewell forget forgive forgot goodbye hello herself himself indeed inside inspire
      instead into itself july minute myself object outside perfect perhaps present record remain
      remove reply return surprise today tonight toward towards unknown unless until upon within
      without
      """,
  ),
  (
    "˘/˘",
    """
      admire already another beloved complexion december desire devour entire eternal forever
      forgotten horizon idea imagine immortal inspire possession remember together tomorrow whatever
      """,
  ),
  ("˘/˘˘", "eternity"),
  ("˘˘/", "afternoon evermore nevermore understand"),
]

test "every listed word is stressed on its first syllable, or is a named exception" {
  var found = Set<(Text, Text)>()
  for word, all in words {
    for said in all {
      marks = said.syllables.map(each => if each.is_stressed { "/" } else { "˘" }).join("")
      if marks != "/" + "˘".repeat(said.count() - 1) { found.add((word, marks)) }
    }
  }

  expected = Set.of(
    other_stresses.flat_map(((marks, named)) => named.words().map(word => ("{word}", marks)))
  )
  expect found.difference(expected).keys() == [] and expected.difference(found).keys() == []
}
