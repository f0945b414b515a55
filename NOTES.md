# Notes

## Open questions about the spec
- Do a word's "listed pronunciations" include guesses? Here they do. A line can fit by a guess, and its count then carries a `?`.
- Does a correction override the built-in list too, or only a guess? Here it replaces both, since the poet's accent may not be the list's.
- Should stresses be judged against a meter? A form is only "line lengths and rhyme pattern", so they're marked and never judged.

## Rules that must always hold
1. My line is called a fit whenever some way of saying its words gives the count, and never otherwise.
2. The reading that I'm shown is the one that was counted, with one mark for each syllable.
3. A guess never looks like a pronunciation that's known, even without color.
4. Once I correct a word, it's said my way everywhere, today and the next time.
5. Two lines share a letter exactly when they rhyme as they're read.
6. I never lose a poem or a correction without being told.
