# Verse With a Margin

A poetry editor for the terminal. As you type, it counts syllables, marks stresses, checks the beat and letters the rhymes, against the form that you've chosen.

    stet build
    tmp/main poem.txt

Press Ctrl-F, pick haiku, and write:

    haiku · 3 of 3 lines · 2 fit?
                  │ /  ˘   ˘    ˘  /
    ✓  5/5 ? A    │ Embers of the fire
                  │   ˘ /   ˘    /     /     /  ˘
    ✓  7/7 ? A    │ the evening wind climbs higher
                  │ /    /     /
    ✗  3/5   B    │ one cold star
                  │
    ────────────────────────────────────────────────────────────────
    The count rests on a guess. Fits, reading fire as FYR (1).
    fire (listed): FY-er [FYR]
    tab correct word  ctrl+f form  f1 help  ctrl+q quit

- `/` is a stressed syllable, and `˘` an unstressed one. Spelling decides which letter a mark stands over. When there's a choice between two e's inside a word, one that comes just before another syllable's consonant and vowel is taken as silent ("farewell"), and otherwise the earlier is ("somewhere"). So a mark can still stand over a silent e that touches another vowel ("someone"), or in a word with several ("nonetheless"), or if the count is guessed too high.
- `✓` means that some way of saying the words gives the form's count. The marks show that way, and the rows at the bottom name it.
- `C →A` means that the line has rhyme C where the form wants A. In a form that repeats, each stanza is judged as if it stood alone, so it may use a rhyme again, which then shows its old letter.
- Pronunciations come from your corrections, then a list of about 1,300 words, and then spelling rules. A word that's left to the rules is a guess. It's underlined and yellow, and its line's count has a `?`.
- A letter has a `?` if its line's rhyme is guessed, or if it was judged against a guess in another line. Under AA, "heard" after "beard" shows `A?`. A plain letter can still change if a guess turns out to make a rhyme that the form didn't ask for.
- The top row says `2 fit?` if any count that's measured against a length has a `?`, and `1 rhyme missed?` if any missed line's letter has one. The sentence below the poem says when its count or its miss rests on a guess.

| Key | What it does |
|-|-|
| Tab | Corrects the word at the cursor. Spell it as it sounds, with stresses in capitals: `per-SEF-uh-nee`, or `FY-er, FYR` for two ways |
| Ctrl-F | Picks a form. There, `n` defines one by its line lengths (`8 6`, or `iambic 4 3`) and rhyme pattern (`ABCB`). X leaves a line free of rhyme, as in `XAXA`: it's lettered by its sound, is never missed and causes no miss |
| Ctrl-Z, Ctrl-R | Undo and redo |
| F1 | Help |
| Ctrl-Q | Quits |

The poem is saved every second and when you leave, as plain text with its form on the first line. Your corrections and forms hold for all your poems. They're in `verse/notebook.json` under `$XDG_DATA_HOME`, or else under `~/.local/share`.

The window has to be at least 40 columns by 12 rows. A smaller one may leave no room for the poem.

Each edit measures the whole poem again, which takes about 20 ms for every thousand lines.

## Meters
If a form's lengths begin with a meter, they count beats: `# form: hymn; iambic 4 3; ABAB; repeats`.

| Meter | Syllables before the first beat | Between beats | Longest weak ending |
|-|-|-|-|
| iambic | 1 | 1 | 1 |
| trochaic | 0 | 1 | 1 |
| anapestic | 1 or 2 | 2 | 2 |
| dactylic | 0 | 2 | 2 |

The sonnets, the villanelle, heroic couplets and blank verse are iambic 5, the ballad is iambic 4 3, and the limerick anapestic 3 3 2 2 3. A poem that was saved with a count of syllables keeps it until you pick its form again.

    blank verse · 2 lines · 2 fit · 1 off the beat
                    │  ˘  \  ˘   /   ˘  \    ˘  \    ˘   /  ˘
    ✓ 10+1/10  A    │ To be, or not to be, that is the question
                    │ /  ˘   ˘  /   ˘  ˘ !   ˘    ˘  /
    ✓!  10/10  B    │ Only the moon is awake in the night
                    │
    ────────────────────────────────────────────────────────────────────
    Off the beat: “awake”. Fits.
    night (listed): NYT

- `10+1/10` is a line that has a stress on its last beat and then a weak ending, of unstressed syllables. The length is the count up to the last beat. A line that can't fit shows all its syllables against the nearest length, as `✗ 11/10`, and its stresses aren't judged.
- `!` marks the stresses of a word that's off the beat, because none of them falls on one. Its line still fits, with `✓!`. The top row counts such lines, with a `?` if any of them has a guess.
- A word isn't off the beat if it begins with a stress, and opens the line or follows a pause. A pause is any of `, ; : . ! ?` or a dash, which may be typed as `--` or as a hyphen between spaces. Nor is a word of one syllable that stands next to a stress.
- `\` is an unstressed syllable that carries a beat, with no stress next to it.
- Of the readings that fit, you're shown one with the fewest words off the beat. After that come the rhyme, the shortest weak ending and the usual pronunciations.

## Printing
    tmp/main --print poem.txt

This writes the top row and the poem, with its margin and its marks, to standard output. It goes by the poem's saved form and your corrections, and needs no terminal. Nothing wraps, and blank lines at the end are left out.

It's plain text, so a guessed word isn't underlined, but its line's count still has a `?`. The marks line up in a fixed-width font.

A poem that's missing, unreadable or not UTF-8, or a damaged notebook, is refused with a reason on standard error and exit code 1.

## What's proved
These hold for any poem, form and corrections.
- **Lines.** Each line of verse is measured with its own words, against the length and the meter that the form gives its place. Dividing a line into words, telling a note from verse, reading a form's definition and turning its beats into a length are only tested.
- **Fits.** A line is called a fit, and its verdict is `✓` or `✓!`, exactly when some combination of its words' pronunciations gives that length. Under a meter, it may give any length that the meter allows, and have a weak ending after a stress on the last beat. The reading that's kept for it is such a combination.
- **The beat.** No reading that fits has fewer words off the beat than the one that's kept, whichever rhyme is chosen. The verdict is `✓!` exactly when the kept one has such a word, so only when every reading that fits does. It never is under a form with no meter. Finding the pauses, where each meter's beats fall, the marks, and which reading is kept when several are as good are only tested.
- **Letters.** Two lines get the same letter exactly when the readings that are kept for them end in the same rhyme sound. Working out a sound, choosing between a word's two sounds, and a repeating form's later letters are only tested.
- **Misses.** A line is missed exactly when it clashes, as it's read, with an earlier line of its own stanza that isn't missed. Two lines clash if they rhyme where the form parts them, or don't where it pairs them, and a line under X clashes with none. That the choice between a word's two sounds ignores other stanzas and lines under X, and which letter an arrow names, are only tested.
- **Corrections.** Wherever a word that you've corrected stands in the poem, it's read in one of your ways. Any other word gets the list's entry, or else is labeled a guess. The poem is always measured by the corrections in the window's notebook, and correcting or forgetting a word leaves the others alone. Which spellings count as the same word is only tested.
- **Guesses.** A line that ends in a guess has a doubtful letter, and a poem with no guess has none. If the first line to want a letter ends in a guess, every line that wants it has a doubtful letter, unless it rhymes with a known word in its stanza that the form doesn't pair it with. The other ways that doubt spreads are only tested. The style for a guess is underlined, and those for listed and corrected words aren't.
- **Edits.** The measurements are always those of the text that's in the editor and the form that you've chosen. What each key does is only tested.
- **Printing.** `--print` never creates or changes a file, and reads no keys. What it prints is only tested.

Otherwise the proofs stop short of the screen and the files, and say nothing about a call that panics.

## What's only tested
- The screen. Generated poems, with notes, corrections, meters, patterns and repeating forms, are read back from it and compared with a plain model that tries every combination. That covers the counts, verdicts, letters, marks and underlines, on lines that wrap and pages that scroll. The doubts in the top row and the sentence are compared with the margin's, from 40 columns up.
- The printed poem. Generated poems are compared row for row with the editor's screen, and their margins with the model's.
- The order of preference among a meter's readings. That's compared with trying every combination, on lines of up to five words with random stresses and pauses.
- That words with two sounds meet the pattern whenever some choice of sounds would. That's compared with trying every combination, on poems of up to seven lines.
- That each stanza of a repeating form is read and judged just as it is alone, and that lines under X make no difference to the rest, on generated poems.
- That a letter with no `?` keeps its meaning when a guess turns out to rhyme with nothing, or with a line that the form pairs it with. That's tried on all three-line poems of two rhymes and two letters, and on generated longer ones.
- The built-in list. Every word's rhymes, counts and stresses are compared with tables in ordinary spelling. The tables were drawn from the list and then checked by reading, with no dictionary, so they catch a later slip better than a shared mistake.
- Which signs are counted, and that a word keeps its sound however it's typed or respelled.
- The spelling rules, which get the count right for over 92% of the built-in list, and the rhyme for over 70%.
- Forms, and saving: through a restart, a power cut, a full or failing disk, a damaged notebook, a file that's replaced or removed, and two windows at once.

Indexes and arithmetic are checked at run time. If one of those checks fails while you type, that key is undone and the editor carries on.
