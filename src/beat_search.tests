import random
import ./lexicon { Entry }
import ./meter_model { Foot }

// Each fit as its reading, its length and how many of its words are off the beat.
fn found(line: Str, meter: Meter, beats: Int) -> List<Text> {
  best_fits(lexicon.words_in(Map(), line), meter, meter.shortest_length(beats)).map(
    each => "{each.reading.map(said => "{said}").join(" ")} /{each.beats.length} !{each.off_count}"
  )
}

test "a word is read whichever way keeps the beat" {
  expect found("the present day", :iambic, 2) == ["thuh PREZ-unt DAY /4 !0"]
  expect found("I will present", :iambic, 2) == ["eye wil pri-ZENT /4 !0"]
}

test "a weak ending comes after a stress on the last beat, and has none itself" {
  expect found("the river", :iambic, 1) == ["thuh RIV-er /2 !0"]
  expect found(each("the night sky", "night and the", "the night and the"), :iambic, 1) == []
  expect found("night and the", :dactylic, 1) == ["NYT and thuh /1 !0"]
  expect found(each("night and the sea", "night and of the", "and the"), :dactylic, 1) == []
}

test "the shortest weak ending comes first, even before a usual pronunciation" {
  expect found("the fire", :iambic, 1) == ["thuh FYR /2 !0", "thuh FY-er /2 !0"]
}

test "an anapestic line takes the length that leaves the fewest words off the beat" {
  expect found("the moon on the river", :anapestic, 2) == ["thuh MOON on thuh RIV-er /5 !0"]
  expect found("and the moon on the sea", :anapestic, 2) == ["and thuh MOON on thuh SEE /6 !0"]
}

test "a line with words off the beat still fits" {
  expect found("awake nothing", :trochaic, 2) == ["uh-WAYK NUTH-ing /3 !1"]
}

test "two hundred doubtful words take no time" {
  expect not found("fire ".repeat(200), :iambic, 150).is_empty()
}

// Short words come up more often, as they do in verse.
const shapes = "la LA la LA la LA LA-la la-LA LA-LA la-la LA-la-la la-LA-la la-la-LA LA-la-LA"

fn random_word(edit rng: random.Rng) -> Word {
  all = shapes.words().list()
  respellings = List.filled_by(1 + rng.below(3), _ => all[rng.below(all.size)]).join(" ")
  pronunciations = sound.parse_all(respellings) catch _ { panic("a bad respelling") }
  entry = Entry { source: :corrected, pronunciations }
  Word { start: 0, end: 0, entry, follows_pause: rng.below(4) == 0 }
}

fn marks(said: Pronunciation) -> Text {
  said.syllables.map(syllable => if syllable.is_stressed { "/" } else { "˘" }).join("")
}

// Only the first fit for each way of ending the line can be shown.
fn first_of_each_ending(all: [Fit]) -> List<Fit> {
  all.group_by(each => marks(each.reading[each.reading.size - 1])).values().map(group => group[0])
}

fn check_against_model(words: [Word], meter: Meter, beats: Int) {
  var readings: List<Reading> = [[]]
  for word in words {
    readings = readings.flat_map(start => word.entry.pronunciations.map(said => start + [said]))
  }

  ways = readings.map(reading => reading.map(marks))
  foot = Foot.from_name(meter.name) else panic("the model has no such meter")
  expected = meter_model.best_scans(ways, words.map(word => word.follows_pause), foot, beats)
    .map(each => Fit {
      reading: readings[each.way],
      beats: Beats { meter, length: each.length },
      off_count: each.words_off,
    })

  actual = best_fits(words, meter, meter.shortest_length(beats))
  expect first_of_each_ending(actual) == first_of_each_ending(expected)
}

test "words with any stresses are read just as trying every combination would read them" {
  var rng = random.new(u64(each(0..40)))
  for _ in 0..10 {
    words = List.filled_by(1 + rng.below(5), _ => random_word(edit rng))
    for meter in Meter.all {
      for beats in 1..=4 { check_against_model(words, meter, beats) }
    }
  }
}
