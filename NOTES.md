# Notes

## Open questions about the spec
None.

## Rules that must always hold
1. My line is called a fit whenever some way of saying its words gives the count, and never otherwise. Under a meter, that's the count up to the last beat, and if that beat has a stress, a weak ending may follow.
2. The count, the marks and the rhyme that I'm shown all come from one reading, with one mark for each syllable.
3. A guess never looks like something that's known, anywhere on the screen or in print, even without color.
4. Once I correct a word, it's said my way everywhere, today and the next time.
5. Two lines share a letter exactly when they rhyme as they're read, anywhere in the poem.
6. I never lose a poem's words, its form or a correction without being told. README.md's limits give the two exceptions: an older notebook that's put back, and a window too small to show the warning.
7. In a form that repeats, changing a word in one stanza never adds or removes a miss in another.
8. My stresses are judged only under a meter, and my line is called off the beat only when no way of saying its words both fits and keeps the beat.
9. Each line that I print has the verdict, the count, the letter and the marks that the editor gives it.
10. Printing never creates or changes a file.
11. A word that counts one or two, such as "fire", "smile" or "heaven", has the same rhyme either way, unless it changes its sound as "blessed" and "prayer" do.

## Other rules

### Words
- A line with no words, or one that starts with `#`, takes no place in the form.
- A hyphen divides words, but a soft hyphen or an apostrophe inside a word doesn't. Case and the kind of apostrophe don't matter to a correction.
- A word that's built on a known one, such as "fired", is still a guess. It follows a correction of its stem if the spelling rules find that stem.
- `&` is the word "and". The signs `% @ $ £ € °` are guessed words, and the rest are silent, so `+ + +` can be an ornament.
- A word that's all digits is guessed one digit at a time. Any other with no Latin letters is guessed as one syllable.
- The list has a general American accent, so "sorry" rhymes with "starry", and "finger" doesn't rhyme with "singer". Small words such as "the" and "of" are unstressed wherever they stand.
- When a mark could stand over either of two e's inside a word, one that comes just before another syllable's consonant and vowel is taken as silent ("farewell"), and otherwise the earlier is ("somewhere").

### Counts and beats
- If several readings fit equally well, the earlier words are the ones that keep their usual pronunciations. A line that can't fit is read in its usual way, apart from a last word that changes for the rhyme.
- An anapestic line is tried with one syllable before its first beat and with two, so nine syllables may be `9/9` or `8+1/8`. The usual order of preference decides. An unwritten line shows the shorter length.
- `…` is a pause, as `...` is. A stressed syllable is next to another even if there's a pause between them.

### Rhymes
- Only full rhymes count. A word that's stressed on its next to last syllable rhymes from there, and any other on its last, so "eternity" rhymes with "me". A word rhymes with itself when it's read the same way, but "history" in two syllables misses "mystery" in three.
- TH and DH are one sound between two of the key's vowels, as in "mother" and "farther". At the end of a word or beside a consonant they differ, so "breathe" misses "beneath".
- A last, unstressed `ul` runs into any stressed vowel of the key just before it, even with consonants after it. So `GOH-uld` rhymes with "cold", `GER-ul` with "pearl" and `bi-TRAY-ul` with "sail". That changes no count or mark.
- A last word with two sounds, such as "wind", takes the one that suits the pattern, but never at the cost of a fit or of the beat. If no choice of sounds meets the whole pattern, it takes the sound that the most lines wanting its letter could share, then one that no other letter needs, and then the one that the fewest others could share.
- A form's letter goes to the first new rhyme on a line that wants it. Any other rhyme gets a spare letter, after those that the form has asked for so far. In the margin of a long poem, X is just the letter after W.
- A line under X has no say in the sound of a line that the form has lettered.
- An arrow names the letter of the line that sets that rhyme in the stanza, above it or below, or else the form's letter for the place. So does the margin of a line that isn't written yet. Either has a `?` if it names a doubtful letter in place of the form's.
- A letter has a `?` if its line ends in a guess, or a guess had a say in which of the last word's sounds is used, by the count or by the beat. It also has one if such a line could have been the first to get that letter, or had a say in who got the letter that the form wants there, or in whether the line misses in its stanza. No other letter has one. So a guess casts no doubt on what known words above it have settled, and under AB, "me" after "Persephone" is a plain `B`.

### Forms
- A form's lengths go round until its pattern ends, and have to go into it evenly. One length with no rhymes holds for every line, whether or not it's set to repeat, but with `XXXX` it's four lines. A line past a form's end is marked `✗` and `/-`.
- A stanza is one round of a repeating form, wherever the blank lines fall, and has new letters.
- A poet's form can't take a built-in name, so adapting one that has such a name offers "my" before it. It replaces her own of the same name.
- A poem keeps its copy of a form that's later changed or removed, so a sonnet that was saved as `10` counts syllables until the built-in sonnet is picked. That copy is listed last, as only in this poem, unless she replaces it in this window, where the dialog tells her so.
- A file's first line can name a built-in form alone, as in `# form: haiku`. Any other form needs its definition, after a semicolon, or else the line is just a note.

### The screen and the keys
- The sentence about a guess comes first, and then the words that are off the beat. It's there for a guessed count in free verse too, but not past the end of a form, where no count is reported. Under a meter, it also says how a word was read if it could have had other stresses, as "present" could.
- If a top row with a `?` or with lines off the beat is too wide, it leaves out the number of lines, then shortens the form's name, and then the totals' words, as in `2 off?` and `1 missed?`.
- Alt-D, Alt-Backspace and Ctrl-Backspace cut a word, and add to a run of cuts too. A press that cuts nothing doesn't end the run, but any other key or a paste does. Each cut is undone by itself. A dialog's field has its own cut, which is only the latest.
- Ctrl-Z never suspends the editor. In a dialog, it and Ctrl-S do nothing.

### Files
- A poem that she has only read, with no edit or Ctrl-S, isn't rewritten, and can be changed or removed without a warning. One that's edited gets LF line ends.
- Any other poem's file is put back if it's removed while it's open, and so is the notebook.
- The second that Ctrl-S has to wait starts when the terminal has taken the warning, and starts again when a dialog closes, since that may have covered it. It doesn't end until the editor has caught up with her keys, so a press that's typed ahead never overwrites.
- A correction reaches her other open windows in about two seconds.
- When the program refuses a poem or a notebook, it changes neither and prints no poem. With no folder to look for the notebook in, both the editor and `--print` stop with exit code 2.

### Print
- A printed margin is as wide as the editor's, which leaves room for the line that's to be written next.
- Only verse has a row of marks in print, so a note on the last line has no empty row above it. A line with nothing but spaces is blank, and an ornament isn't.
- A printed line has the characters that the editor draws, so a tab is four spaces and a control character is `?`.
