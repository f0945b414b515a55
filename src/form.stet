// Verse forms: how long each line should be, and which lines should rhyme.
import ./meter { Meter, max_beats }

type Length = Int where it >= 1

// `lengths` go round until the rhyme `pattern` ends. Either may be empty, and then asks nothing. A
// form that `repeats` starts again, with new letters, after its last line. If it has a `meter`, its
// lengths count beats.
pub type Form {
  pub readonly name: Text,
  meter: Meter? = none,
  lengths: List<Length> = [],
  pub readonly pattern: Text = "",
  pub readonly repeats: Bool = false,
}

// What a form asks of one line. Letters are numbered from 0, which is A. A line's rhyme is judged
// only against the others of its `stanza`, which is one round of a repeating pattern. A line under
// X has no letter and is in no stanza, so that it can't sway another line's sound. The `length`
// is in syllables, and under a `meter` it's the shortest that will do.
pub data Slot {
  length: Int? = none,
  meter: Meter? = none,
  letter: Int? = none,
  stanza: Int? = 0,
  is_extra: Bool = false,
}

pub table Problem | message: Str {
  no_name         | "Give the form a name."
  bad_name        | "A name can't have a semicolon or a control character."
  built_in_name   | "A built-in form has that name."
  bad_length      | "Lengths are whole numbers from 1 up, such as 5 7 5."
  bad_meter       | "A meter is iambic, trochaic, anapestic or dactylic."
  no_beats        | "Give the meter its beats, such as iambic 4 3."
  bad_pattern     | "A rhyme pattern has only the letters A to Z, such as ABAB CC."
  uneven          | "The lengths have to go evenly into the pattern's lines."
}

pub const free_verse = Form { name: "free verse" }

pub const built_in: List<Form> = [
  free_verse,
  Form { name: "sonnet", meter: :iambic, lengths: [5], pattern: "ABAB CDCD EFEF GG" },
  Form { name: "Petrarchan sonnet", meter: :iambic, lengths: [5], pattern: "ABBA ABBA CDE CDE" },
  Form { name: "haiku", lengths: [5, 7, 5] },
  Form { name: "tanka", lengths: [5, 7, 5, 7, 7] },
  Form { name: "cinquain", lengths: [2, 4, 6, 8, 2] },
  Form { name: "limerick", meter: :anapestic, lengths: [3, 3, 2, 2, 3], pattern: "AABBA" },
  Form { name: "villanelle", meter: :iambic, lengths: [5], pattern: "ABA ABA ABA ABA ABA ABAA" },
  Form { name: "ballad", meter: :iambic, lengths: [4, 3], pattern: "ABCB", repeats: true },
  Form { name: "heroic couplets", meter: :iambic, lengths: [5], pattern: "AA", repeats: true },
  Form { name: "blank verse", meter: :iambic, lengths: [5], repeats: true },
]

pub fn built_in_named(name: Str) -> Form? {
  built_in.first_where(form => form.name.equals_no_case_ascii(name))
}

// Makes a form from what the poet typed.
pub fn define_own(name: Str, lengths: Str, pattern: Str, repeats: Bool) -> Form {
  if built_in_named(name.trim()) is not none { fail Problem.built_in_name }
  define(name, lengths, pattern, repeats)
}

fn define(name: Str, lengths: Str, pattern: Str, repeats: Bool) -> Form {
  if name.is_blank() { fail Problem.no_name }
  if name.chars.any(char => char == ';' or char.is_unsafe_to_print()) { fail Problem.bad_name }
  if not pattern.bytes.all(byte => byte.is_letter() or byte == ' ') { fail Problem.bad_pattern }

  (meter, numbers) = split_meter(lengths)
  form = Form {
    name: name.trim(),
    meter,
    lengths: parse_lengths(numbers),
    pattern: pattern.trim().upper_ascii(),
    repeats,
  }

  if meter is not none and form.lengths.is_empty() { fail Problem.no_beats }
  if meter is not none and form.lengths.any(beats => beats > max_beats) { fail Problem.bad_length }
  if form.lengths.size > 0 and form.letters().size % form.lengths.size != 0 { fail Problem.uneven }
  form
}

// Takes the meter off the front of "iambic 4 3". A lone word, such as "five", may be meant as a
// length.
fn split_meter(text: Str) -> (Meter?, Text) {
  spaced = text.replace(",", " ")
  words = spaced.words().list()
  first = words.first() else return (none, text)
  if Meter.from_name(first.lower_ascii()) is some(meter) { return (meter, words[1..].join(" ")) }
  if first[0].is_letter() and words.size > 1 { fail Problem.bad_meter }
  (none, text)
}

// Reads "5 7 5", "5, 7, 5" or "5-7-5".
fn parse_lengths(text: Str) -> List<Length> {
  var lengths = List<Length>()
  spaced = text.replace(",", " ")
  for group in spaced.words() {
    for digits in group.split('-') {
      number = digits.to_int() else fail Problem.bad_length
      lengths.push(Length.of(number) else fail Problem.bad_length)
    }
  }

  lengths
}

pub fn Form.lengths_text(self) -> Text {
  numbers = @lengths.map(length => "{length}").join(" ")
  if @meter is some(meter) { "{meter.name} {numbers}" } else { numbers }
}

fn Form.in_syllables(self, length: Length) -> Int {
  if @meter is some(meter) { meter.shortest_length(length) } else { length }
}

// There's one for each line of the pattern, which is none for an X.
pub fn Form.letters(self) -> List<Int?> {
  claim result.size == @pattern.bytes.filter(byte => byte != ' ').size
  claim every at, letter in @pattern.bytes.filter(byte => byte != ' ') {
    (result[at] is none) == (letter == 'X')
  }

  @pattern.bytes
    .filter(byte => byte != ' ')
    .map(letter => if letter == 'X' { none } else { Int(letter) - Int('A') })
}

fn Form.pattern_size(self) -> Size {
  claim result == @letters().size

  @pattern.bytes.count(byte => byte != ' ')
}

// The lines in one round of the form. It's 0 for a form that asks nothing.
pub fn Form.line_count(self) -> Size { max(@lengths.size, @pattern_size()) }

// Whether it starts again after each round. One length with no rhymes does, even if it isn't set
// to.
pub fn Form.goes_on(self) -> Bool { @repeats or (@lengths.size == 1 and @pattern_size() == 0) }

// `index` counts the lines of verse from 0.
pub fn Form.slot(self, index: Size) -> Slot {
  // The lengths go round until the form ends, and the first round has the pattern's own letters.
  claim result.is_extra
    == (not @repeats
      and (@lengths.size > 1 or @letters().size > 0)
      and max(@lengths.size, @letters().size) <= index)
  claim result.length
    == if result.is_extra or @lengths.is_empty() {
      none
    } else {
      @in_syllables(@lengths[index % @lengths.size])
    }

  claim result.meter == if result.length is none { none } else { @meter }
  claim if index < @letters().size { result.letter == @letters()[index] }
  claim (result.letter is none)
    == (result.is_extra or @letters().is_empty() or @letters()[index % @letters().size] is none)
  claim if result.letter is not none {
    result.stanza == if @repeats { index / @line_count() } else { 0 }
  }

  if @has_ended_by(index) { return Slot { is_extra: true } }
  length = @length_at(index)
  letter = @letter_at(index)
  is_under_x = letter is none and @pattern_size() > 0
  Slot {
    length,
    meter: if length is none { none } else { @meter },
    letter,
    stanza: if is_under_x { none } else { @stanza_at(index) },
  }
}

fn Form.has_ended_by(self, index: Size) -> Bool { not @goes_on() and 0 < @line_count() <= index }

fn Form.length_at(self, index: Size) -> Int? {
  if @lengths.is_empty() { none } else { @in_syllables(@lengths[index % @lengths.size]) }
}

// With no pattern, the whole poem is one stanza.
fn Form.stanza_at(self, index: Size) -> Size {
  if @pattern_size() == 0 { 0 } else { index / @line_count() }
}

// Each stanza's letters begin after the last of the one before.
fn Form.letter_at(self, index: Size) -> Int? {
  letters = @letters()
  if letters.is_empty() { return none }
  letter = try letters[index % letters.size]
  var last = letter
  for other in letters {
    if other is some(later) and later > last { last = later }
  }

  @stanza_at(index) * (last + 1) + letter
}

// After Z come A2, B2 and so on.
pub fn letter_name(letter: Int) -> Text {
  require letter >= 0

  char = Char(u8('A' + letter % 26))
  if letter < 26 { "{char}" } else { "{char}{letter / 26 + 1}" }
}

// A form is saved as text, such as "ballad; iambic 4 3; ABCB; repeats".
pub Form is Shown {
  fn text(self) -> Text {
    var parts: List<Text> = [
      @name,
      @lengths_text(),
      @pattern,
      if @repeats { "repeats" } else { "" },
    ]
    while parts.last() == "" { _ = parts.pop() }
    parts.join("; ")
  }
}

pub Form is FromText {
  misfit = "must be a form, such as \"ballad; 8 6; ABCB; repeats\""

  fn read(text: Str) -> Form? {
    var parts = text.split(';').map(part => "{part.trim()}")
    while parts.size < 4 { parts.push("") }
    [name, lengths, pattern, ending] = parts else return none
    if ending != "" and ending != "repeats" { return none }
    define(name, lengths, pattern, ending == "repeats") catch _ { none }
  }
}
