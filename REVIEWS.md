# Reviews

## 2027-01-06, at e6f4e42
I read the code, and ran the built program, both in a terminal and with `--print`. I found six bugs, and none of them loses work or gives a wrong fit.

I tried:
- Every listed word's marks and rhyme, Sonnet 18, the largest lengths, and 8,000 random poems before and after their guess was corrected.
- Emoji, other scripts, accents, digits and control characters, and corrections of such words through a restart.
- Two windows on one poem and on one notebook, a closed terminal, Ctrl-C, links, a missing folder, and files that were damaged, replaced or removed.
- Printing from a pipe, into itself and onto a full disk.
- Each dialog at 40 by 12, 3,200 random keys with resizing, and pasting and undoing 40,000 lines.

### Bugs, worst first
Each quoted phrase in a list is one line of the poem.

1. **A word that she lets count one or two can lose its rhyme.**
   - Input: under `# form: x; 3; AA`, write "the white sail", "so pale". Correct "pale" to `PAYL, PAY-ul`.
   - Right: A and A. NOTES.md says that a word that counts one or two has the same rhyme either way, and "for a while", "her smile" does.
   - Seen: `✓ 3/3 B →A` and `1 rhyme missed`, with no `?`. "The moon pale", "so pale" misses too, and so does "the white pearl", "the girl" with `GERL, GER-ul`.
2. **An unwritten line asks for a rhyme with a line that's free of rhyme.**
   - Input: under `# form: x; ; XAXA; repeats`, write "day", "night", "stone", "light", "sea", and press Enter.
   - Right: the empty line's letter is one that no line has, since the form wants a new rhyme there. NOTES.md gives a line under X a spare letter, after the form's own.
   - Seen: the empty line shows `B`, and "day" is `B`. Type "moon" there, and it takes `B`, while "day", "stone" and "sea" all change their letters.
3. **At 40 by 12, a warning can hide the whole poem.**
   - Input: in that window, under `# form: sonnet`, write "Shall I compare thee to a summer's day", "the night", "the squire". Once it's saved, change the file from outside.
   - Right: the warning, and at least the line that she's on. README.md says that this size is enough.
   - Seen: no line of the poem is on the screen, though keys still edit it.
4. **A mark stands over a silent final e in a listed word.**
   - Input: "create", "science", "anyone".
   - Right: the last marks are over the a of "create", the first e of "science" and the o of "anyone". README.md's exceptions are for a choice between e's inside a word, and for a guessed count.
   - Seen: each is over the final e, including the stress of "create".
5. **A line under X changes how another line under X is read.**
   - Input: under `# form: x; ; XAXA`, write "my family", "day", "the stone", "way". Then change "stone" to "sea".
   - Right: "my family" stays at 3 syllables. NOTES.md says that a line under X has no say in another line's sound.
   - Seen: it becomes 4, to rhyme with "sea". In the same way, "to find" makes "the wind" WYND. If that's wanted, the rule needs rewording.
6. **"Agreed" doesn't follow a correction of "agree".**
   - Input: write "agreed", "agrees", "agree", and correct "agree" to `AG-ree`.
   - Right: all three are marked `/ ˘`. NOTES.md says that such a word follows a correction of its stem.
   - Seen: "agrees" does, but "agreed" is ag-REED.

### For the owner to decide
- **An older notebook takes corrections away without a word.** With the editor open, correct "Nantucket", and then put back an earlier notebook.json, as a sync program might. The word is a guess again, with no warning and exit code 0. Rule 6 says that she never loses a correction without being told, but forgetting it in another window would leave the same file.
- **A plain miss can rest on a guess.** Under ABA, "Persephone", "sea", "me" shows a plain `B` on "sea" and a plain `B →A` on "me". Correct the name to per-SEF-uh-nee, and the miss moves to "sea". README.md names this gap, but she could rewrite the wrong line because of it.
- **"Prayer" misses "air" when a fit makes it two syllables,** as in "the cold air", "her prayer" under `x; 3; AA`. A test takes PRAY-er for another sound, like "blessed".
- **A form line that's typed in the editor does nothing.** Type `# form: haiku` at the top of a new poem. It stays a note, and is saved below `# form: free verse`.
- **A notebook.json that's a link out of its folder stops the editor and `--print`.** People who keep their settings in a repository often have one. The message tells the poet to edit package.stet.

## 2027-01-06, a second look, at 3f029e3
The code is as it was, so the bugs above still stand. I read it and ran the built program, looking where the first review didn't, and found nine more. The first three can lose a form, a line or a stanza. None gives a wrong fit without a `?`.

I tried:
- Changing, removing and getting back forms, 30 forms in the list, and odd form lines.
- Each editing key, cutting and putting back, typing ahead through dialogs, and saving during a dialog or steady typing.
- Words built on corrected stems, respellings that aren't in the key, elisions, ordinals, and other dashes and spaces.
- 2,500 random patterns and poems, to see that rhyming as an arrow says mends the miss. It always did.
- `NO_COLOR`, plain terminals, a 255-byte file name, a hard link, and odd values of `XDG_DATA_HOME`.
- Printing a line of 100,000 words (0.3 s), and typing with 20,000 corrections (18 ms a key) or in a line of 10,000 words (170 ms a key).
- 20,000 random lines under the four meters, against a model of my own that tries every reading. Each verdict agreed.
- Pasting other line breaks, terminal codes and bytes that aren't UTF-8, moving the poem's folder while it's open, and a pattern of 4,000 lines.

Neither review has tried file permissions as an ordinary user.

### Bugs, worst first
Each quoted phrase in a list is one line of the poem.

1. **A form that only the poem has is lost for good when she picks another.**
   - Input: open a poem that begins `# form: rondelet; 4 8 4 8 8 8 4; ABAABBA`, with no such form in the notebook, as when a friend sent it. Press Ctrl-F and Enter.
   - Right: she can get the poem's form back, or is told that it will go. For a form that's in the list, those two keys change nothing.
   - Seen: the list has no rondelet, and opens on free verse. Enter takes the form line out of the file, which had the only copy, and Ctrl-Z doesn't bring it back. The same happens to her own `mine; 4 4; AA`, once she has redefined "mine" in another poem.
2. **Moving a line with Ctrl-K and Ctrl-Y can drop it.**
   - Input: write "the day is long", "the night is cold", "beside the fire". At the start of the second line, press Ctrl-K, Ctrl-K again to close the gap, Up and Ctrl-Y.
   - Right: "the night is cold" comes back. The help says that Ctrl-K cuts to the line's end and Ctrl-Y puts the cut back, and the second Ctrl-K had no more words to cut.
   - Seen: only a blank line comes back. Ctrl-Z can still rescue the words, until she quits.
3. **Ctrl-S twice can overwrite another program's changes before she sees a warning.**
   - Input: open a poem that says "day", and don't edit it. Add a stanza to its file from outside. Any time later, send two Ctrl-S keys together, as a slow connection may.
   - Right: the warning is on the screen before any key can overwrite the stanza. Rule 6 says that she never loses a poem without being told.
   - Seen: the stanza is gone, no warning is ever drawn, and the exit code is 0. With the keys 30 ms apart, as when one is held, the warning shows for just that long. In a poem of 10,000 lines, two letters and two Ctrl-S, 0.1 s apart, also lost the stanza with no warning drawn.
4. **A respelling with KH rhymes with CH, with no `?`.**
   - Input: under `# form: x; ; AA`, write "the loch", "the watch". Correct "loch" to `LOKH`.
   - Right: a miss, or else the respelling is refused. NOTES.md says that only full rhymes count, and KH is the usual way to respell that sound.
   - Seen: both lines are a plain `A`, and the dialog says "rhymes with watch".
5. **Many words besides "agreed" don't follow a correction of their stem.**
   - Input: correct "adieu" to `uh-DOO`, "haiku" to `hy-KOO`, "singe" to `SINJ`, "breathe" to `BRAYDH` and "waltz" to `VAHLTS`. Write "adieus", "haikus", "singed", "breathes" and "waltzed".
   - Right: uh-DOOZ, hy-KOOZ, SINJD, BRAYDHZ and VAHLTST. NOTES.md says that such a word follows a correction of its stem.
   - Seen: AY-dee-us, HAY-kus, SINGD, BRETHS and WAWLTZD. So "our adieus" counts 4, and misses "the muse".
6. **A poem that's pasted with Unicode's line breaks becomes one line.**
   - Input: under `# form: haiku`, paste "an old silent pond", "a frog jumps into the pond", "splash silence again", with a line separator (U+2028) between them, as some word processors give for Shift-Enter.
   - Right: three lines that fit, as with CRLF.
   - Seen: one line, `✗ 17/5`, with a `?` in place of each break. U+2029, U+0085 and a vertical tab do the same.
7. **Some dashes aren't pauses, so a good line is called off the beat.**
   - Input: under `# form: blank verse`, write "The day is long - over the hill we go", with a no-break space (U+00A0) before the hyphen, as pasted text may have.
   - Right: `✓`, as with an ordinary space, which looks just the same. README.md says that a dash or a hyphen between spaces is a pause.
   - Seen: `✓!`, with a `!` on "over". A two-em dash (`⸺`) gives that too.
8. **Digits aren't counted if their word has a letter.**
   - Input: "21st", "the 1990s", "B52".
   - Right: at least a syllable for each digit, as "21" and "the 1990" get. NOTES.md says that digits are guessed one at a time.
   - Seen: counts of 1, 2 and 1, each with a `?`.
9. **Down can't get past a very long number.**
   - Input: at 80 columns, write "one", a 1 with a hundred zeros, and "last". From the first line, press Down ten times.
   - Right: the cursor reaches "last".
   - Seen: it stays at the end of the number.

### For the owner to decide
- **A weak ending that's a word of its own is rhymed alone.** Under `x; iambic 2; AA; repeats`, "and now I know it" plainly misses "I am a poet", though both are `4+1/4`. And "I had to break it" rhymes with "I had to sit". Limericks often rhyme in the first way.
- **An elided word can't be corrected to no syllables.** "Th' expense of spirit in a waste of shame" is `✗ 11/10?`, and the dialog refuses `dh` for "th". She has to respell the line.
- **Delete removes a form at once, with no question and no undo.** The highlight then moves to her next form, so four presses removed four.
- **A correction of "'cause" is also one of "cause",** since an apostrophe at a word's edge isn't part of it. Once it's `KUZ`, "the cause" is read that way in every poem.
- **A respelling with spaces for hyphens is taken as several ways to say the word.** `per SEF uh nee` makes "Persephone" one syllable with no `?`, and `FY-er or FYR` lets "fire" be said as "or". The dialog's preview does list each way, but its example divides ways only by a comma.
- **The key's `ah` and `o` don't rhyme,** though most speakers of the list's general American say them alike. With `BODH-er` and `BOM`, "bother" plainly misses "father", and "bomb" misses "calm".
