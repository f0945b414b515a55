# Verse With a Margin

A poetry editor for the terminal. As you type, it counts syllables, marks stresses and letters the rhymes, against the form that you've chosen.

    stet build
    tmp/main poem.txt

Press Ctrl-F, pick haiku, and write:

    haiku · 3 of 3 lines · 2 fit
                  │ /  ˘   ˘    ˘  /
    ✓  5/5 ? A    │ Embers of the fire
                  │   ˘ /   ˘    /     /     /  ˘
    ✓  7/7 ? A    │ the evening wind climbs higher
                  │ /    /     /
    ✗  3/5   B    │ one cold star
                  │
    ────────────────────────────────────────────────────────────────
    Fits, reading fire as FYR (1).
    fire (listed): FY-er [FYR]
    tab correct word  ctrl+f form  f1 help  ctrl+q quit

- `/` is a stressed syllable, and `˘` an unstressed one.
- `✓` means that some way of saying the words gives the form's count. The marks show that way, and the rows at the bottom name it.
- `C →A` means that the line has rhyme C where the form wants A.
- Pronunciations come from your corrections, then a list of about 1,300 words, and then spelling rules. A word that's left to the rules is a guess. It's underlined and yellow, and a count or a letter that rests on it has a `?`.

| Key | What it does |
|-|-|
| Tab | Corrects the word at the cursor. Spell it as it sounds, with stresses in capitals: `per-SEF-uh-nee`, or `FY-er, FYR` for two ways |
| Ctrl-F | Picks a form. There, `n` defines one by its line lengths (`8 6`) and rhyme pattern (`ABCB`) |
| Ctrl-Z, Ctrl-R | Undo and redo |
| F1 | Help |
| Ctrl-Q | Quits |

The poem is saved every second and when you leave, as plain text with its form on the first line. Your corrections and forms hold for all your poems. They're in `verse/notebook.json` under `$XDG_DATA_HOME`, or else under `~/.local/share`.

Each edit measures the whole poem again, which takes about 10 ms for every thousand lines.

## What's proved
- Given a line's words and its required count, the line is called a fit exactly when some combination of their pronunciations gives that count, and the reading that's kept for it is such a combination. Finding the words and the count, and drawing the result, are only tested.
- Looking a word up gives your correction if there is one, or else the list's entry, and anything else is labeled a guess. Correcting or forgetting a word leaves the other corrections alone. Which spellings count as the same word is only tested.
- The style for a guess is underlined, and those for listed and corrected words aren't. That the screen uses them is only tested.
- The measurements are always those of a fresh scan of the text, form and corrections that the draft holds. Passing each edit and correction to the draft is only tested.
- Two lines get the same letter exactly when they're given the same rhyme sound. Working out that sound, and choosing between a word's two sounds, are only tested.

## What's only tested
- The spelling rules, which get the count right for over 92% of the built-in list, and the rhyme for over 70%. The list itself was written by hand, and is only spot-checked.
- The screen, including one mark for each syllable, and the margin against a model that tries every combination.
- Forms, and saving: through a restart, a power cut, a full disk, a damaged notebook and two windows at once.

Indexes and arithmetic are checked at run time. If one of those checks fails while you type, that key is undone and the editor carries on.
