import ./lexicon

// Each fit as its reading, its length and how many of its words are off the beat.
fn found(line: Str, meter: Meter, beats: Int) -> List<Text> {
  best_fits(lexicon.words_in(Map(), line), meter, meter.shortest_length(beats)).map(
    each => "{each.reading.map(said => "{said}").join(" ")} /{each.beats.length} !{each.off_count}"
  )
}

test "a word is read whichever way keeps the beat" {
  expect found("the present day", :iambic, 2) == ["thuh PREZ-unt DAY /4 !0"]
  expect found("I will present", :iambic, 2) == ["eye wil pri-ZENT /4 !0"]
}

test "a weak ending comes after a stress on the last beat, and has none itself" {
  expect found("the river", :iambic, 1) == ["thuh RIV-er /2 !0"]
  expect found(each("the night sky", "night and the", "the night and the"), :iambic, 1) == []
  expect found("night and the", :dactylic, 1) == ["NYT and thuh /1 !0"]
  expect found(each("night and the sea", "night and of the", "and the"), :dactylic, 1) == []
}

test "the shortest weak ending comes first, even before a usual pronunciation" {
  expect found("the fire", :iambic, 1) == ["thuh FYR /2 !0", "thuh FY-er /2 !0"]
}

test "an anapestic line takes the length that leaves the fewest words off the beat" {
  expect found("the moon on the river", :anapestic, 2) == ["thuh MOON on thuh RIV-er /5 !0"]
  expect found("and the moon on the sea", :anapestic, 2) == ["and thuh MOON on thuh SEE /6 !0"]
}

test "a line with words off the beat still fits" {
  expect found("awake nothing", :trochaic, 2) == ["uh-WAYK NUTH-ing /3 !1"]
}

test "two hundred doubtful words take no time" {
  expect not found("fire ".repeat(200), :iambic, 150).is_empty()
}
