// What the poet has taught the editor, which holds for all of her poems.
import ./lexicon { Corrections }
import ./sound { Pronunciations }

pub data Notebook { corrections: Corrections = Map() }

// Words are given as they're written in the poem.
pub type Change = correct(word: Text, Pronunciations) | forget(word: Text)

pub fn Notebook.apply(edit self, change: Change) {
  claim if change is :correct(word, hers) { @corrections.get(lexicon.key(word)) == hers }

  // No other word's correction is ever disturbed.
  claim every other: Text {
    (change is :correct(word, _) | :forget(word) and other == lexicon.key(word))
      or @corrections.get(other) == (old @corrections).get(other)
  }

  match change {
    :correct(word, hers) => @corrections[lexicon.key(word)] = hers
    :forget(word) => _ = @corrections.swap_remove(lexicon.key(word))
  }
}
