# Verse With a Margin

A poetry editor for the terminal. As you type, it counts syllables, marks stresses, checks the beat and letters the rhymes, against the form that you've chosen.

    stet build
    tmp/main poem.txt

Press Ctrl-F, pick haiku, and write:

    haiku · 3 of 3 lines · 2 fit?
                  │ /  ˘   ˘    ˘  /
    ✓  5/5 ? A    │ Embers of the fire
                  │   ˘ /   ˘    /     /     /  ˘
    ✓  7/7 ? A    │ the evening wind climbs higher
                  │ /    /     /
    ✗  3/5   B    │ one cold star
                  │
    ────────────────────────────────────────────────────────────────
    The count rests on a guess. Fits, reading fire as FYR (1).
    fire (listed): FY-er [FYR]
    tab correct word  ctrl+f form  f1 help  ctrl+q quit

- `/` is a stressed syllable, and `˘` an unstressed one. Spelling decides which letter a mark stands over. When there's a choice between two e's inside a word, one that comes just before another syllable's consonant and vowel is taken as silent ("farewell"), and otherwise the earlier is ("somewhere"). So a mark can still stand over a silent e that touches another vowel ("someone"), or in a word with several ("nonetheless"), or if the count is guessed too high.
- `✓` means that some way of saying the words gives the form's count. The marks show that way, and the rows at the bottom name it.
- `C →A` means that the line has rhyme C where the form wants A. In a form that repeats, each stanza is judged as if it stood alone, so it may use a rhyme again, which then shows its old letter.
- Pronunciations come from your corrections, then a list of about 1,300 words, and then spelling rules. A word that's left to the rules is a guess. It's underlined and yellow, and its line's count has a `?`.
- A letter has a `?` if its line's rhyme is guessed, or if it was judged against a guess in another line. Under AA, "heard" after "beard" shows `A?`. A plain letter can still change if a guess turns out to make a rhyme that the form didn't ask for.
- The top row says `2 fit?` if any count that's measured against a length has a `?`, and `1 rhyme missed?` if any missed line's letter has one. The sentence below the poem says when its count or its miss rests on a guess.

| Key | What it does |
|-|-|
| Tab | Corrects the word at the cursor. Spell it as it sounds, with stresses in capitals: `per-SEF-uh-nee`, or `FY-er, FYR` for two ways |
| Ctrl-F | Picks a form. There, `n` defines one by its line lengths (`8 6`, or `iambic 4 3`) and rhyme pattern (`ABCB`). X leaves a line free of rhyme, as in `XAXA`: it's lettered by its sound, is never missed and causes no miss |
| Ctrl-K, Ctrl-U, Ctrl-W | Cut to the line's end, to its start, and back to a space. Cuts made one straight after another add up to one, with their line breaks |
| Ctrl-Y | Puts the last cut back |
| Ctrl-Z, Ctrl-R | Undo and redo |
| F1 | Help |
| Ctrl-Q | Quits |

The poem is saved every second and when you leave, as plain text with its form on the first line. Your corrections and forms hold for all your poems. They're in `verse/notebook.json` under `$XDG_DATA_HOME`, or else under `~/.local/share`.

If the poem's exact form is neither built in nor in your notebook, Ctrl-F lists it as "only in this poem" until you quit, even after you pick another. It can't be removed. To keep it in your notebook, adapt it with `e`.

If something else changes the poem's file, saving stops with a warning. Ctrl-S overwrites the file only once that warning has been on the screen for a full second with no Ctrl-S pressed, so holding the key overwrites nothing.

The window has to be at least 40 columns by 12 rows. A smaller one may leave no room for the poem.

Each edit measures the whole poem again, which takes about 20 ms for every thousand lines.

## Meters
If a form's lengths begin with a meter, they count beats: `# form: hymn; iambic 4 3; ABAB; repeats`.

| Meter | Syllables before the first beat | Between beats | Longest weak ending |
|-|-|-|-|
| iambic | 1 | 1 | 1 |
| trochaic | 0 | 1 | 1 |
| anapestic | 1 or 2 | 2 | 2 |
| dactylic | 0 | 2 | 2 |

The sonnets, the villanelle, heroic couplets and blank verse are iambic 5, the ballad is iambic 4 3, and the limerick anapestic 3 3 2 2 3. A poem that was saved with a count of syllables keeps it until you pick the built-in form.

    blank verse · 2 lines · 2 fit · 1 off the beat
                    │  ˘  \  ˘   /   ˘  \    ˘  \    ˘   /  ˘
    ✓ 10+1/10  A    │ To be, or not to be, that is the question
                    │ /  ˘   ˘  /   ˘  ˘ !   ˘    ˘  /
    ✓!  10/10  B    │ Only the moon is awake in the night
                    │
    ────────────────────────────────────────────────────────────────────
    Off the beat: “awake”. Fits.
    night (listed): NYT

- `10+1/10` is a line that has a stress on its last beat and then a weak ending, of unstressed syllables. The length is the count up to the last beat. A line that can't fit shows all its syllables against the nearest length, as `✗ 11/10`, and its stresses aren't judged.
- `!` marks the stresses of a word that's off the beat, because none of them falls on one. Its line still fits, with `✓!`. The top row counts such lines, with a `?` if any of them has a guess.
- A word isn't off the beat if it begins with a stress, and opens the line or follows a pause. A pause is any of `, ; : . ! ?` or a dash, which may be typed as `--` or as a hyphen between spaces. Nor is a word of one syllable that stands next to a stress.
- `\` is an unstressed syllable that carries a beat, with no stress next to it.
- Of the readings that fit, you're shown one with the fewest words off the beat. After that come the rhyme, the shortest weak ending and the usual pronunciations.

## Printing
    tmp/main --print poem.txt

This writes the top row and the poem, with its margin and its marks, to standard output. It goes by the poem's saved form and your corrections, and needs no terminal. Nothing wraps, and blank lines at the end are left out.

It's plain text, so a line with a guess has a row below it, with `~` where the editor underlines. The marks line up in a fixed-width font.

    free verse · 1 line
                  │   /  ˘  /
       3   ? A?   │ slithy toves
                  │ ~~~~~~ ~~~~~

A poem that's missing, unreadable or not UTF-8, or a damaged notebook, is refused with a reason on standard error and exit code 1.

## What's proved
These hold for any poem, form and corrections. A *reading* is one way to say a line, with one pronunciation for each word. The editor chooses a reading for each line.
- **Lines.** Each line of verse is measured with its own words, against the length and the meter that the form gives its place.
- **Fits.** A line gets `✓` or `✓!` exactly when some reading has that length, and the chosen reading is then one that does. Under a meter, any length that the meter allows will do, and a weak ending may follow a stress on the last beat.
- **The beat.** No reading that fits has fewer words off the beat than the chosen one. A line gets `✓!` exactly when it fits a meter and every reading that fits has a word off the beat.
- **Letters.** Two lines get the same letter exactly when their chosen readings end in the same rhyme sound.
- **Misses.** A line is missed exactly when it clashes with an earlier line of its stanza that isn't missed. Two lines clash if they rhyme where the form says that they shouldn't, or don't where it says that they should. A line under X clashes with none.
- **Corrections.** A word that you've corrected is read in one of your ways, everywhere in the poem. Any other word gets the list's entry, or else is labeled a guess. Correcting or forgetting one word leaves your other corrections alone. That a correction is remembered next time, and reaches your other windows, is only tested.
- **Guesses.** A line that ends in a guess gets a `?` on its letter, and in a poem with no guess, no letter does. If the first of the lines that should rhyme together ends in a guess, the others get a `?` too. The exception is a line that rhymes with a known word in its stanza that the form doesn't pair it with. Every other `?`, including the one on a count, is only tested.
- **Edits.** The measurements are never out of date. They always go by the text, the form and the corrections that the editor has now.
- **Forms.** The forms that you can pick from include the poem's own, and just after you pick another they still include the one that it had. That the list opens on it, and keeps it until you quit, is only tested.
- **Printing.** `--print` never creates or changes a file, and reads no keys.

These rules rely on steps that are only tested:
- Dividing a line into words, finding its pauses, telling a note from verse, and deciding which spellings are the same word.
- Reading a form's definition, and working out which lines it pairs for rhyme, in the first stanza and in later ones.
- Each meter's lengths, where its beats fall and how long its weak ending may be.
- Deciding which pronunciations have the same rhyme sound, and choosing between readings that fit equally well.
- What each key does, and loading and saving.
- Showing the results, on the screen or in print. That includes the counts, the marks, the underlines, the names of the letters and the letter after an arrow.

The proofs don't rule out a crash.

## What's only tested
- The screen. Generated poems, with notes, corrections, meters, patterns and repeating forms, are read back from it and compared with a plain model that tries every combination. That covers the counts, verdicts, letters, marks and underlines, on lines that wrap and pages that scroll. The doubts in the top row and the sentence are compared with the margin's, from 40 columns up.
- The printed poem. Generated poems are compared row for row with the editor's screen and its underlines, and their margins with the model's.
- The order of preference among a meter's readings. That's compared with trying every combination, on lines of up to five words with random stresses and pauses.
- That words with two sounds meet the pattern whenever some choice of sounds would. That's compared with trying every combination, on poems of up to seven lines.
- That each stanza of a repeating form is read and judged just as it is alone, and that lines under X make no difference to the rest, on generated poems.
- That a letter with no `?` keeps its meaning when a guess turns out to rhyme with nothing, or only with lines that the form pairs it with. That's tried on all three-line poems of two rhymes and two letters, and on generated longer ones.
- That Ctrl-Y puts back all that a run of cuts took, on generated texts and runs.
- The built-in list. Every word's rhymes, counts and stresses are compared with tables in ordinary spelling. The tables were drawn from the list and then checked by reading, with no dictionary, so they catch a later slip better than a shared mistake.
- That a last `ul` rhymes as if it were run in, after every vowel of the key.
- Which signs are counted, and that a word keeps its sound however it's typed or respelled.
- The spelling rules, which get the count right for over 92% of the built-in list, and the rhyme for over 70%.
- Forms, and saving: through a restart, a power cut, a full or failing disk, a damaged notebook, a file that's replaced or removed, and two windows at once.
- When Ctrl-S overwrites. That's compared with what the poet has seen, on generated runs of pauses, typing, help and a hanging disk. It's also tried on a slow terminal, and by typing ahead in a poem of 10,000 lines.

Indexes and arithmetic are checked at run time. If one of those checks fails while you type, that key is undone and the editor carries on.
