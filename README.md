# Verse With a Margin

This is a poetry editor for the terminal. You choose a form, such as a haiku or a sonnet, and as you type it counts each line's syllables, marks the stresses and letters the rhymes. It shows you where the poem keeps to the form, and where it doesn't.

## Write a poem
Build the editor, and open a new poem in a window of at least 40 columns by 12 rows.

    stet build
    tmp/main poem.txt

Press Ctrl-F, move down to haiku, and press Enter. Then type these three lines, with Enter after the first two.

    Embers of the fire
    the evening wind climbs higher
    one cold star

The screen now shows this, with more empty rows in a tall window.

    haiku · 3 of 3 lines · 2 fit?
                  │ /  ˘   ˘    ˘  /
    ✓  5/5 ? A    │ Embers of the fire
                  │   ˘ /   ˘    /     /     /  ˘
    ✓  7/7 ? A    │ the evening wind climbs higher
                  │ /    /     /
    ✗  3/5   B    │ one cold star
                  │
    ────────────────────────────────────────────────────────────────
    2 syllables short.
    star (listed): STAR
    tab correct word  ctrl+f form  f1 help  ctrl+q quit

- `✓ 5/5` means that some way of saying the words gives the five syllables that the form wants. `✗ 3/5` means that no way does, and that the line has three.
- Lines that rhyme have the same letter.
- `/` stands over a stressed syllable, and `˘` over an unstressed one.
- A `?` means that the answer rests on a guess. The editor doesn't know "Embers" or "climbs", so it has guessed how they're said. It shows them underlined and in yellow.
- The rows below the poem explain the line and the word that the cursor is on.

Press Ctrl-Q to quit. The poem is saved every second, and again when you leave.

## Print it

    tmp/main --print poem.txt

This writes the poem and its margin to standard output, as plain text that lines up in a fixed-width font. A row of `~` takes the place of the underlines.

    haiku · 3 of 3 lines · 2 fit?
                  │ /  ˘   ˘    ˘  /
    ✓  5/5 ? A    │ Embers of the fire
                  │ ~~~~~~
                  │   ˘ /   ˘    /     /     /  ˘
    ✓  7/7 ? A    │ the evening wind climbs higher
                  │                  ~~~~~~
                  │ /    /     /
    ✗  3/5   B    │ one cold star

Printing goes by the poem's saved form and your corrections, and needs no terminal. Nothing wraps, and blank lines at the end are left out.

## The keys
| Key | What it does |
|-|-|
| Tab | Corrects the word at the cursor. |
| Ctrl-F | Picks or defines a form. |
| Ctrl-K, Ctrl-U, Ctrl-W | These cut to the line's end, to its start, and back to a space. Cuts made one straight after another add up to one, with their line breaks. |
| Ctrl-Y | Puts the last cut back. |
| Ctrl-Z, Ctrl-R | These undo and redo. |
| Ctrl-S | Saves now. |
| F1 | Explains the marks and the keys. |
| Ctrl-Q | Saves and quits. |

## Correct a word
The editor looks for a word among your corrections first, and then in a list of about 1,300 words. It guesses any other word from its spelling.

To correct a word, put the cursor on it and press Tab. Spell it as it sounds, with hyphens between the syllables and the stresses in capitals, as in `per-SEF-uh-nee`. You can give several ways to say it, as in `FY-er, FYR`. The marks then show a way that makes the line fit, if there is one, and the rows below the poem name it. A correction holds for all your poems.

A line's count has a `?` if any of its words is a guess. Its letter has one if its rhyme is guessed, or if it was judged against a guess in another line. So where the form pairs them, "heard" after "beard" shows `A?`. The top row says `2 fit?` if any count that's measured against a length has a `?`, and `1 rhyme missed?` if any missed line's letter has one. The sentence below the poem says when its count or its miss rests on a guess.

## Define a form
In the list that Ctrl-F opens, `n` defines a new form, `e` adapts the one that's selected, and Delete removes one of your own. A form has line lengths, such as `8 6`, and a rhyme pattern, such as `ABCB`, and it can repeat for each stanza.

`C →A` in the margin means that the line has rhyme C where the form wants A. An X in the pattern leaves a line free of rhyme, as in `XAXA`. That line is lettered by its sound, is never missed and causes no miss. In a form that repeats, each stanza is judged as if it stood alone, so it may use a rhyme again, which then shows its old letter.

If the poem's exact form is neither built in nor one of your own, the list has it as "only in this poem" until you quit, even after you pick another. It can't be removed. To keep it for your other poems, adapt it with `e`.

## Write in a meter
If a form's lengths begin with a meter, as in `iambic 4 3`, they count beats. The sonnets, the villanelle, heroic couplets and blank verse are iambic 5, the ballad is iambic 4 3, and the limerick is anapestic 3 3 2 2 3.

| Meter | Syllables before the first beat | Between beats | Longest weak ending |
|-|-|-|-|
| iambic | 1 | 1 | 1 |
| trochaic | 0 | 1 | 1 |
| anapestic | 1 or 2 | 2 | 2 |
| dactylic | 0 | 2 | 2 |

Here are two lines of blank verse.

    blank verse · 2 lines · 2 fit · 1 off the beat
                    │  ˘  \  ˘   /   ˘  \    ˘  \    ˘   /  ˘
    ✓ 10+1/10  A    │ To be, or not to be, that is the question
                    │ /  ˘   ˘  /   ˘  ˘ !   ˘    ˘  /
    ✓!  10/10  B    │ Only the moon is awake in the night
                    │
    ────────────────────────────────────────────────────────────────────
    Off the beat: “awake”. Fits.
    night (listed): NYT
    tab correct word  ctrl+f form  f1 help  ctrl+q quit

- `10+1/10` is a line that has a stress on its last beat and then a weak ending, of unstressed syllables. The length is the count up to the last beat. A line that can't fit shows all its syllables against the nearest length, as `✗ 11/10`, and its stresses aren't judged.
- `!` marks the stresses of a word that's off the beat, because none of them falls on one. Its line still fits, with `✓!`. The top row counts such lines, with a `?` if any of them has a guess.
- A word isn't off the beat if it begins with a stress, and opens the line or follows a pause. A pause is any of `, ; : . ! ?` or a dash, which may be typed as `--` or as a hyphen between spaces. Nor is a word of one syllable that stands next to a stress.
- `\` is an unstressed syllable that carries a beat, with no stress next to it.
- Of the readings that fit, you're shown one with the fewest words off the beat. After that come the rhyme, the shortest weak ending and the usual pronunciations.

## Your files
A poem is plain text. Its first line gives its form, as in `# form: hymn; iambic 4 3; ABAB; repeats`, unless it's free verse. Your corrections and your own forms are in a notebook, which is `verse/notebook.json` under `$XDG_DATA_HOME`, or else under `~/.local/share`.

If something else changes the poem's file, saving stops with a warning. Ctrl-S overwrites the file only once that warning has been up for a full second with no Ctrl-S pressed, so holding the key overwrites nothing. Whatever is still unsaved when you quit is written to the terminal, and the exit code is 1.

If the poem isn't UTF-8 or the notebook is damaged, the program gives the reason on standard error and exits with 1. `--print` does the same if the poem is missing or unreadable.

## Limits
- **Rhyme.** Only a line's last word rhymes, so "know it" misses "poet". In a correction, `KH` rhymes with `CH`, and `ah` doesn't rhyme with `o`. An answer with no `?` can still change if a guess turns out to make a rhyme that the form didn't ask for.
- **Counts.** Every word has a syllable, even "th'". Digits aren't counted in a word that has a letter, such as "21st".
- **Corrections.** Some words don't follow a correction of their stem, such as "agreed" and "adieus", so they need their own. A correction of "'cause" is also one of "cause". A space in a correction starts another way to say the word, as a comma does.
- **Marks.** Spelling decides which letter a mark stands over, and that can be a silent e, at the end of a word ("create") or inside it ("someone").
- **Pauses.** Neither a two-em dash nor a hyphen after a no-break space is a pause.
- **Lines under X.** They can sway each other's sound, and a line that isn't written yet can show a spare letter that one of them has.
- **Forms.** A form line that you type in the editor is just a note. Delete removes a form at once, with no undo.
- **The notebook.** Putting back an older notebook takes corrections away with no warning. A notebook that's a link out of its folder can't be read.
- **The window.** At 40 by 12, a warning can hide the poem. In a smaller window the warning itself may be out of sight, and Ctrl-S still overwrites after a second.
- **Typing.** Unicode's own line separators don't break a pasted line, and Down can't get past a number that's wider than the window. Each edit measures the whole poem again, which takes about 20 ms for every thousand lines.

## What's proved
These hold for any poem, form and corrections. A *reading* is one way to say a line, with one pronunciation for each word. The editor chooses a reading for each line.
- **Lines.** Each line of verse is measured with its own words, against the length and the meter that the form gives its place.
- **Fits.** A line gets `✓` or `✓!` exactly when some reading has that length, and the chosen reading is then one that does. Under a meter, any length that the meter allows will do, and a weak ending may follow a stress on the last beat.
- **The beat.** No reading that fits has fewer words off the beat than the chosen one. A line gets `✓!` exactly when it fits a meter and every reading that fits has a word off the beat.
- **Letters.** Two lines get the same letter exactly when their chosen readings end in the same rhyme sound.
- **Misses.** A line is missed exactly when it clashes with an earlier line of its stanza that isn't missed. Two lines clash if they rhyme where the form says that they shouldn't, or don't where it says that they should. A line under X clashes with none.
- **Corrections.** A word that you've corrected is read in one of your ways, everywhere in the poem. Any other word gets the list's entry, or else is labeled a guess. Correcting or forgetting one word leaves your other corrections alone. That a correction is remembered next time, and reaches your other windows, is only tested.
- **Guesses.** A line that ends in a guess gets a `?` on its letter, and in a poem with no guess, no letter does. If the first of the lines that should rhyme together ends in a guess, the others get a `?` too. The exception is a line that rhymes with a known word in its stanza that the form doesn't pair it with. Every other `?`, including the one on a count, is only tested.
- **Edits.** The measurements are never out of date. They always go by the text, the form and the corrections that the editor has now.
- **Forms.** The forms that you can pick from include the poem's own, and just after you pick another they still include the one that it had. That the list opens on it, and keeps it until you quit, is only tested.
- **Printing.** `--print` never creates or changes a file, and reads no keys.

These rules rely on steps that are only tested:
- The editor divides a line into words, finds its pauses, tells a note from verse, and decides which spellings are the same word.
- It reads a form's definition, and works out which lines the form pairs for rhyme, in the first stanza and in later ones.
- It works out each meter's lengths, where its beats fall and how long its weak ending may be.
- It decides which pronunciations have the same rhyme sound, and chooses between readings that fit equally well.
- It acts on each key, and loads and saves your files.
- It shows the results, on the screen or in print. That includes the counts, the marks, the underlines, the names of the letters and the letter after an arrow.

The proofs don't rule out a crash.

## What's only tested
- **The screen.** Generated poems, with notes, corrections, meters, patterns and repeating forms, are read back from it and compared with a plain model that tries every combination. That covers the counts, verdicts, letters, marks and underlines, on lines that wrap and pages that scroll. The doubts in the top row and the sentence are compared with the margin's, from 40 columns up.
- **Print.** Generated poems are compared row for row with the editor's screen and its underlines, and their margins with the model's.
- **Choosing a reading.** The order of preference among a meter's readings is compared with trying every combination, on lines of up to five words. On poems of up to seven lines, words with two sounds meet the pattern whenever some choice of sounds would.
- **Stanzas.** In generated poems, each stanza of a repeating form is read and judged just as it is alone, and lines under X make no difference to the sounds or the misses of the rest.
- **Question marks.** A letter with no `?` keeps its meaning when a guess turns out to rhyme with nothing, or only with lines that the form pairs it with. That's tried on all three-line poems of two rhymes and two letters, and on generated longer ones.
- **The built-in list.** Every word's rhymes, counts and stresses are compared with tables in ordinary spelling. The tables were drawn from the list and then checked by reading, with no dictionary, so they catch a later slip better than a shared mistake.
- **Sounds.** The spelling rules get the count right for over 92% of the built-in list, and the rhyme for over 70%. Tests also check which signs are counted, that a word keeps its sound however it's typed or respelled, and that a last `ul` runs into every vowel.
- **Cuts.** Ctrl-Y puts back all that a run of cuts took, on generated texts and runs.
- **Saving.** Poems, forms and corrections are followed through a restart, a power cut, a full or failing disk, a damaged notebook, a file that's replaced or removed, and two windows at once.
- **Overwriting.** What Ctrl-S does is compared with what the poet has seen, on generated runs of pauses, typing, help and a hanging disk. It's also tried on a slow terminal, and by typing ahead in a poem of 10,000 lines.

Indexes and arithmetic are checked at run time. If one of those checks fails while you type, that key is undone and the editor carries on.
