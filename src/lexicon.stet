// Finds the words in a line, and says how each is said and how we know.
import unicode
import ./guess
import ./sound { Pronunciations }
import ./word_list

// The poet's own pronunciations, by each word's `key`.
pub type Corrections = Map<Text, Pronunciations>

pub table Source | label: Str {
  corrected      | "yours"
  listed         | "listed"
  guessed        | "a guess"
}

pub data Entry { source: Source, pronunciations: Pronunciations }

// `start` and `end` are byte offsets in the word's line.
pub data Word { start: Size, end: Size, entry: Entry, follows_pause: Bool = false }

pub fn Word.is_guessed(self) -> Bool { @entry.source is :guessed }

// What a character is to a word. A `sign` is said aloud, and a soft hyphen is `unseen`.
type Role = letter | apostrophe | unseen | sign | gap

fn role_of(char: Char) -> Role {
  match char {
    '\'' | '’' | '‘' | 'ʼ' | '´' | '`' => :apostrophe
    '\u{ad}' | '\u{2060}' => :unseen
    _ if unicode.is_letter(char) or char.is_digit() => :letter
    else => if char == '&' or guess.sign_name("{char}") is not none { :sign } else { :gap }
  }
}

// A word is the same word whatever its case, and however its accents and apostrophes were typed.
pub fn key(written: Str) -> Text {
  if written.bytes.all(byte => byte.is_letter()) { return written.lower_ascii() }
  var plain = ""
  for char in written.chars {
    match role_of(char) {
      :apostrophe => plain.push('\'')
      :unseen => {}
      else => plain.push_char(char)
    }
  }

  if plain == "&" { "and" } else { unicode.nfc(unicode.lower(plain)) }
}

fn known(corrections: Corrections, word: Str) -> Pronunciations? {
  corrections.get(word) else word_list.words.get(word)
}

pub fn look_up(corrections: Corrections, written: Str) -> Entry {
  // A correction overrides all else, and nothing but the list passes for the list.
  claim if corrections.get(key(written)) is some(hers) {
    result.source is :corrected and result.pronunciations == hers
  } else if word_list.words.get(key(written)) is some(listed) {
    result.source is :listed and result.pronunciations == listed
  } else {
    result.source is :guessed
  }

  word = key(written)
  if corrections.get(word) is some(hers) {
    return Entry { source: :corrected, pronunciations: hers }
  }

  if word_list.words.get(word) is some(listed) {
    return Entry { source: :listed, pronunciations: listed }
  }

  Entry { source: :guessed, pronunciations: guess.guess(word, stem => known(corrections, stem)) }
}

// A word is a sign, or a run of letters and digits, which may have apostrophes inside it.
fn word_spans(line: Str) -> List<(Size, Size)> {
  var spans = List<(Size, Size)>(), at: Size = 0, previous = Role.gap
  for grapheme in unicode.graphemes(line) {
    end = at + grapheme.size
    role = role_of(grapheme.chars.first_where(char => role_of(char) is not :gap) else ' ')
    match role {
      :letter if previous is :letter | :apostrophe => spans[spans.size - 1].1 = end
      :letter | :sign => spans.push((at, end))
      else => {}
    }

    previous = match role {
      :apostrophe if previous is not :letter => :gap
      :unseen => previous
      else => role
    }

    at = end
  }

  spans
}

// Whether there's a pause in what stands between two words. A hyphen isn't one, unless it's doubled
// or spaced to make a dash.
fn has_pause(gap: Str) -> Bool {
  gap.chars.any(char => char is ',' | ';' | ':' | '.' | '…' | '!' | '?' | '‒' | '–' | '—' | '―')
    or gap.contains("--")
    or gap.contains(" - ")
}

pub fn words_in(corrections: Corrections, line: Str) -> List<Word> {
  // Each word is said as the text at its own place is.
  claim every word in result {
    word.entry == look_up(corrections, line[word.start..word.end])
  }

  spans = word_spans(line)
  List.filled_by(spans.size, at => {
    (start, end) = spans[at]
    follows_pause = at > 0 and has_pause(line[spans[at - 1].1..start])
    Word { start, end, entry: look_up(corrections, line[start..end]), follows_pause }
  })
}
