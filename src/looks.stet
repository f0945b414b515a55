// The styles on the screen.
import extra/tui { Style }
import ./lexicon { Source }

pub const plain = Style {}
pub const quiet = Style { dim: true }
pub const strong = Style { bold: true }
pub const good = Style { color: :green }
pub const doubtful = Style { color: :yellow }
pub const bad = Style { color: :red }

// The style of a word, and of a respelling of it.
pub fn of_source(source: Source) -> Style {
  // A guess stands out on a terminal that has no colors too.
  claim result.underline == (source is :guessed)

  match source {
    :listed => plain
    :corrected => Style { color: :cyan }
    :guessed => Style { color: :yellow, italic: true, underline: true }
  }
}
