// A slow, plain account of what the margin should say, which model_desk.tests uses. It imports
// none of the code and has its own small dictionary, so that it shares no mistake with it.
import ./meter_model { Foot }

// Each of a word's `ways` is its stress marks and a name for its rhyme.
pub table Sample | written: Str | is_listed: Bool | ways: Str {
  day            | "day"        | true            | "/:ay"
  beard          | "beard"      | false           | "/:erd"
  heard          | "heard"      | true            | "/:erd"
  grey           | "Grey"       | true            | "/:ay"
  me             | "me"         | true            | "˘:ee"
  fire           | "fire"       | true            | "/˘:ire /:ire"
  loud_fire      | "FIRE"       | true            | "/˘:ire /:ire"
  spire          | "spire"      | false           | "/˘:ire /:ire"
  wind           | "wind"       | true            | "/:inned /:ined"
  find           | "find"       | true            | "/:ined"
  sinned         | "sinned"     | false           | "/:inned"
  memory         | "memory"     | true            | "/˘˘:ee /˘:emry"
  beloved        | "beloved"    | true            | "˘/˘:ovid ˘/:oved"
  loved          | "loved"      | true            | "/:oved"
  persephone     | "Persephone" | false           | "/˘˘:own"
  over           | "o’er"       | true            | "/:ore"
  naive          | "naïve"      | false           | "˘/:eve"
  seven          | "7"          | false           | "/˘:even"
  moon           | "月"         | false           | "/:uh"
  the            | "the"        | true            | "˘:uh"
  awake          | "awake"      | true            | "˘/:ake"
  present        | "present"    | true            | "/˘:ezent ˘/:ent"
  went           | "went"       | true            | "/:ent"
}

pub table Correction | word: Str    | respellings: Str  | ways: Str {
  beard              | "BEARD"      | "BEERD"           | "/:eared"
  persephone         | "persephone" | "per-SEF-uh-nee"  | "˘/˘˘:ee"
  fire               | "Fire"       | "FYR"             | "/:ire"
  wind               | "wind"       | "WYND, WY-un-dee" | "/:ined /˘˘:ee"
}

pub table Gap | written: Str {
  space       | " "
  comma       | ", "
  dash        | "—"
}

pub type Item =
  | one_word(Sample)
  | two_words(Sample, Sample)
  | four_words([Sample; 4], Gap)
  | note(Sample)
  | ornament
  | blank

pub fn Item.words(self) -> List<Sample> {
  match self {
    :one_word(word) => [word]
    :two_words(first, second) => [first, second]
    :four_words(words, _) => copy words[..]
    :note(_) | :ornament | :blank => []
  }
}

// Whether each of its words follows a pause.
fn Item.pauses(self) -> List<Bool> {
  if self is :four_words(_, :comma | :dash) { return [false, true, true, true] }
  @words().map(_ => false)
}

pub fn Item.written(self) -> Text {
  match self {
    :one_word(word) => "{word.written}!"
    :two_words(first, second) => "  {first.written} {second.written}"
    :four_words(words, gap) => words.map(word => word.written).join(gap.written)
    :note(word) => "# {word.written}"
    :ornament => "* *"
    :blank => ""
  }
}

type Length = Int where 1 <= it <= 8
type Letter = Int where 0 <= it <= 2

// A line of the `pattern` that has no letter is an X. With a `meter`, the lengths count beats.
pub data Shape { lengths: List<Length>, pattern: List<Letter?>, repeats: Bool, meter: Foot? = none }
  where lengths.size <= 3 and pattern.size <= 6

// Lengths that don't go evenly into the pattern would be refused, so then only the first is used.
fn Shape.even_lengths(self) -> [Length] {
  if @lengths.is_empty() or @pattern.size % @lengths.size == 0 { @lengths } else { @lengths[..1] }
}

pub fn Shape.definition(self) -> Text {
  lengths = @even_lengths().map(length => "{length}").join(" ")
  pattern = @pattern.map(letter => letter.map(each => name(each)) else "X").join("")
  meter = if @meter is some(foot) and lengths != "" { foot.name } else { "" }
  "test; {meter} {lengths}; {pattern}; {if @repeats { "repeats" } else { "" }}"
}

fn name(letter: Int) -> Text {
  "ABCDEFGHIJKLMNOPQRSTUVWXYZ"[letter % 26..letter % 26 + 1]
    + if letter < 26 { "" } else { "{letter / 26 + 1}" }
}

data Ask { length: Int? = none, letter: Int? = none, is_extra: Bool = false }

// Writes the form out, a round at a time, until it covers this many lines.
fn Shape.written_out(self, count: Size) -> List<Ask> {
  lengths = @even_lengths()
  if lengths.is_empty() and @pattern.is_empty() { return List.filled(count, Ask {}) }
  if lengths is [length] and @pattern.is_empty() { return List.filled(count, Ask { length }) }
  var asks = List<Ask>()
  while asks.size < count and (@repeats or asks.is_empty()) {
    first_new = asks.filter_map(ask => ask.letter).max().map(last => last + 1) else 0
    for at in 0..max(lengths.size, @pattern.size) {
      asks.push(Ask {
        length: if lengths.is_empty() { none } else { lengths[at % lengths.size] },
        letter: if @pattern.get(at) is some(some(letter)) { first_new + letter } else { none },
      })
    }
  }

  asks.grow_to(count, Ask { is_extra: true })
  asks.truncate(count)
  asks
}

pub data Way { marks: Text, rhyme: Text }

// `count` is the verdict and the count, as the margin has them.
data Reading { ways: List<Way>, count: Text }

pub data Poem { items: List<Item>, shape: Shape, corrections: List<Correction> }

fn Poem.correction_of(self, word: Sample) -> Correction? {
  @corrections.first_where(correction => correction.word.equals_no_case_ascii(word.written))
}

pub fn Poem.is_guess(self, word: Sample) -> Bool {
  not word.is_listed and @correction_of(word) is none
}

fn Poem.ways_of(self, word: Sample) -> List<Way> {
  ways = @correction_of(word)?.ways else word.ways
  ways.words().map(way => Way { marks: way.cut(':').0, rhyme: way.cut(':').1 else panic("{way}") })
}

fn count(ways: [Way]) -> Int { ways.sum(way => way.marks.char_count()) }
fn ending(reading: Reading) -> Text { reading.ways[reading.ways.size - 1].rhyme }

// Tries every combination, with the earlier words' usual ways first, and keeps the first that ends
// on each rhyme. If any of them fit, it keeps only those.
fn Poem.readings(self, item: Item, ask: Ask) -> List<Reading> {
  var all: List<List<Way>> = [[]]
  for word in item.words() {
    all = all.flat_map(start => @ways_of(word).map(way => start + [way]))
  }

  kept = if @shape.meter is some(foot) and ask.length is some(beats) {
    scanned(all, item.pauses(), foot, beats)
  } else {
    counted(all, ask)
  }

  kept.group_by(ending).values().map(alike => alike[0])
}

fn counted(all: [List<Way>], ask: Ask) -> List<Reading> {
  can_fit = all.any(ways => ask.length == count(ways))
  all
    .filter(ways => not can_fit or ask.length == count(ways))
    .map(ways => Reading { ways, count: judged(count(ways), ask) })
}

fn scanned(all: [List<Way>], pauses: [Bool], foot: Foot, beats: Int) -> List<Reading> {
  scans = meter_model.best_scans(all.map(ways => ways.map(way => way.marks)), pauses, foot, beats)
  if scans.is_empty() {
    return all.map(ways => {
      nearest = foot.drawings(beats).min_by(drawing => (drawing.size - count(ways)).abs())?.size
      Reading { ways, count: judged(count(ways), Ask { length: nearest }) }
    })
  }

  scans.map(scan => {
    ways = List.filled_by(pauses.size, at => Way { ..all[scan.way][at], marks: scan.marks[at] })
    verdict = if scan.words_off > 0 { "✓!" } else { "✓" }
    weak = if scan.weak_ending > 0 { "+{scan.weak_ending}" } else { "" }
    Reading { ways, count: "{verdict}{scan.length}{weak}/{scan.length}" }
  })
}

// The rhymes that a line could have, with the letter that it wants.
data End { rhymes: List<Text>, wanted: Int? }

// How many lines with this letter could have the rhyme, how many in the poem, and where it first
// comes up among those with the letter.
fn standing(ends: [End], wanted: Int?, rhyme: Str) -> (Int, Int, Int) {
  partners = ends.filter(end => end.wanted == wanted).flat_map(end => end.rhymes)
  (
    partners.count(each => each == rhyme),
    ends.count(end => end.rhymes.has(rhyme)),
    partners.find(rhyme) else panic("a line is its own partner"),
  )
}

// Gives the letter one of the most shared rhymes of its first line. If they're all kept for other
// letters, it turns one of those out, as long as that finds another.
fn keep(ends: [End], letter: Int, kept: Map<Text, Int>, passed: List<Text>) -> Map<Text, Int>? {
  first = ends.first_where(end => end.wanted == letter) else panic("no line wants it")
  most = first.rhymes.map(rhyme => standing(ends, letter, rhyme).0).max()
  for rhyme in first.rhymes.sorted_by(each => (kept.has(each), standing(ends, letter, each))) {
    if passed.has(rhyme) or most != standing(ends, letter, rhyme).0 { continue }
    var after = kept
    if kept.get(rhyme) is some(other) {
      after = keep(ends, other, kept, passed + [rhyme]) else continue
    }

    after[rhyme] = letter
    return after
  }

  none
}

// Each line takes the rhyme that the most lines with its letter could have, then the one that's
// kept for its letter, then one that isn't kept for another, and then goes by its standing.
fn choose(options: [List<Reading>], asks: [Ask]) -> List<Reading> {
  ends = List.filled_by(asks.size, at => End {
    rhymes: options[at].map(ending),
    wanted: asks[at].letter,
  })

  var kept = Map<Text, Int>()
  for letter in Set.of(asks.filter_map(ask => ask.letter)) {
    if keep(ends, letter, kept, []) is some(after) { kept = after }
  }

  List.filled_by(
    asks.size,
    at => options[at].min_by(reading => {
      (partners, in_poem, place) = standing(ends, asks[at].letter, ending(reading))
      preference = match (asks[at].letter, kept.get(ending(reading))) {
        (some(wanted), some(holder)) => if wanted == holder { 0 } else { 2 }
        else => 1
      }

      (-partners, preference, in_poem, place)
    }) else panic("a line has no reading"),
  )
}

fn letters(rhymes: [Text], asks: [Ask], shape: Shape) -> List<Int> {
  var given = Map<Text, Int>()
  for at, rhyme in rhymes {
    if asks[at].letter is some(letter) and not given.has(rhyme) and not given.values().has(letter) {
      given[rhyme] = letter
    }
  }

  var spare = 0
  for letter in shape.pattern { spare = max(spare, (letter else -1) + 1) }
  for ask in asks { spare = max(spare, (ask.letter else -1) + 1) }
  for rhyme in rhymes {
    if given.has(rhyme) { continue }
    given[rhyme] = spare
    spare += 1
  }

  rhymes.map(rhyme => given[rhyme])
}

// `margin` leaves out the spaces, and the question mark that a letter may have.
pub data Measured { words: List<Sample>, reading: List<Way>, margin: Text }

// The positions of the lines that are judged together. That's all of them, unless a pattern
// repeats. The lines under X go by themselves, as free verse.
fn Shape.stanzas(self, asks: [Ask]) -> List<List<Int>> {
  lines: List<Int> = List.filled_by(asks.size, at => at)
  if @pattern.is_empty() { return [lines] }
  (lines.group_by(at => {
    if asks[at].letter is none and not asks[at].is_extra { return -1 }
    if @repeats { at / @pattern.size } else { 0 }
  })).values()
}

// Returns an item for each line of verse.
pub fn Poem.measure(self) -> List<Measured> {
  lines = @items.filter(item => not item.words().is_empty())
  verses = lines.map(item => item.words())
  asks = @shape.written_out(verses.size)
  options = List.filled_by(verses.size, at => @readings(lines[at], asks[at]))
  var readings = options.map(all => all[0]), alone = List.filled(verses.size, 0)
  for stanza in @shape.stanzas(asks) {
    own_asks = stanza.map(at => asks[at])
    chosen = choose(stanza.map(at => options[at]), own_asks)
    own_letters = letters(chosen.map(ending), own_asks, @shape)
    for index, at in stanza {
      (readings[at], alone[at]) = (chosen[index], own_letters[index])
    }
  }

  // A line misses if it would in its stanza alone, but its letter is the whole poem's.
  lettered = letters(readings.map(ending), asks, @shape)
  List.filled_by(verses.size, at => {
    doubt = if verses[at].any(word => @is_guess(word)) { "?" } else { "" }
    missed = if asks[at].letter is some(wanted) and wanted != alone[at] {
      setter = List
        .filled_by(verses.size, line => line)
        .first_where(line => asks[line].letter == wanted and alone[line] == wanted)
      "→{name(setter.map(line => lettered[line]) else wanted)}"
    } else {
      ""
    }

    margin = "{readings[at].count}{doubt}{name(lettered[at])}{missed}"
    Measured { words: verses[at], reading: readings[at].ways, margin }
  })
}

fn judged(syllables: Int, ask: Ask) -> Text {
  if ask.is_extra { return "✗{syllables}/-" }
  length = ask.length else return "{syllables}"
  "{if syllables == length { "✓" } else { "✗" }}{syllables}/{length}"
}
