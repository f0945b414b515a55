// Writes the model's poems in the editor, for the tests that compare the two.
import random
import ./desk { Desk }
import ./keyboard { correct_to, ctrl_u, ctrl_x, escape }
import ./meter_model { Foot }
import ./model { Correction, Item, Poem, Sample, Shape }
import ./read_back { margins, without_doubt }

// Has room for any of these poems.
pub const tall = 150

pub type Items = List<Item> where 3 <= it.size <= 12
pub type Step = correct(Correction) | forget(Correction) | add(Item)
pub type Steps = List<Step> where it.size <= 4

// The cursor is left on a blank line below the poem.
pub fn desk_with(poem: Poem, columns: Int) -> Desk {
  text = poem.items.map(item => "{item.written()}\n").join("")
  Desk(text, poem.shape.definition(), (columns, tall))
}

// Takes the step in the model, and by keys in the editor.
pub fn take_step(edit editor: Desk, edit poem: Poem, step: Step) {
  match step {
    :correct(correction) => {
      _ = editor.press("{correction.word}{correct_to(correction.respellings)}{ctrl_u}")
      poem.corrections.push_unique(correction)
    }
    :forget(correction) => {
      key = if poem.corrections.has(correction) { ctrl_x } else { escape }
      _ = editor.press("{correction.word}\t{key}")
      _ = editor.press(ctrl_u)
      poem.corrections.retain(kept => kept != correction)
    }
    :add(item) => {
      _ = editor.press("{item.written()}\r")
      poem.items.push(item)
    }
  }
}

pub fn check_margins(screen: Str, poem: Poem) {
  shown = margins(screen).map(margin => without_doubt(margin))
  expected = poem.measure()
  expect shown.map(((margin, _)) => margin) == expected.map(verse => verse.margin)

  has_guess = expected.any(verse => verse.words.any(word => poem.is_guess(word)))
  for at, verse in expected {
    if poem.is_guess(verse.words[verse.words.size - 1]) { expect shown[at].1 }
    if not has_guess { expect not shown[at].1 }
  }
}

// Generated values lean toward the short and the plain, so this draws every part evenly.
pub fn busy_poem(seed: u64) -> Poem {
  var rng = random.new(seed), items = List<Item>()
  for _ in 0..12 {
    words = List.filled_by(4, _ => Sample.all[rng.below(Sample.all.size)])
    items.push(match rng.below(8) {
      0 => :note(words[0])
      1 | 2 => :one_word(words[0])
      3 | 4 => :two_words(words[0], words[1])
      else => :four_words([words[0], words[1], words[2], words[3]], model.Gap.all[rng.below(3)])
    })
  }

  shape = Shape {
    lengths: List.filled_by(rng.below(3), _ => 1 + rng.below(8)),
    pattern: List.filled_by(2 * rng.below(4), _ => rng.below(3)),
    repeats: rng.below(3) > 0,
  }

  Poem { items, shape, corrections: [] }
}

// With so few beats, many of the lines fit.
pub fn metered_poem(seed: Size) -> Poem {
  var poem = busy_poem(u64(seed))
  poem.shape.meter = Foot.all[seed % 4]
  poem.shape.lengths = [1 + seed / 4 % 3]
  poem.shape.repeats = true
  poem
}
