# Reviews

## 2027-01-06, at e6f4e42
I read the code, and ran the built program, both in a terminal and with `--print`. I found six bugs, and none of them loses work or gives a wrong fit.

I tried:
- Every listed word's marks and rhyme, Sonnet 18, the largest lengths, and 8,000 random poems before and after their guess was corrected.
- Emoji, other scripts, accents, digits and control characters, and corrections of such words through a restart.
- Two windows on one poem and on one notebook, a closed terminal, Ctrl-C, links, a missing folder, and files that were damaged, replaced or removed.
- Printing from a pipe, into itself and onto a full disk.
- Each dialog at 40 by 12, 3,200 random keys with resizing, and pasting and undoing 40,000 lines.

### Bugs, worst first
Each quoted phrase in a list is one line of the poem.

1. **A word that she lets count one or two can lose its rhyme.**
   - Input: under `# form: x; 3; AA`, write "the white sail", "so pale". Correct "pale" to `PAYL, PAY-ul`.
   - Right: A and A. NOTES.md says that a word that counts one or two has the same rhyme either way, and "for a while", "her smile" does.
   - Seen: `✓ 3/3 B →A` and `1 rhyme missed`, with no `?`. "The moon pale", "so pale" misses too, and so does "the white pearl", "the girl" with `GERL, GER-ul`.
2. **An unwritten line asks for a rhyme with a line that's free of rhyme.**
   - Input: under `# form: x; ; XAXA; repeats`, write "day", "night", "stone", "light", "sea", and press Enter.
   - Right: the empty line's letter is one that no line has, since the form wants a new rhyme there. NOTES.md gives a line under X a spare letter, after the form's own.
   - Seen: the empty line shows `B`, and "day" is `B`. Type "moon" there, and it takes `B`, while "day", "stone" and "sea" all change their letters.
3. **At 40 by 12, a warning can hide the whole poem.**
   - Input: in that window, under `# form: sonnet`, write "Shall I compare thee to a summer's day", "the night", "the squire". Once it's saved, change the file from outside.
   - Right: the warning, and at least the line that she's on. README.md says that this size is enough.
   - Seen: no line of the poem is on the screen, though keys still edit it.
4. **A mark stands over a silent final e in a listed word.**
   - Input: "create", "science", "anyone".
   - Right: the last marks are over the a of "create", the first e of "science" and the o of "anyone". README.md's exceptions are for a choice between e's inside a word, and for a guessed count.
   - Seen: each is over the final e, including the stress of "create".
5. **A line under X changes how another line under X is read.**
   - Input: under `# form: x; ; XAXA`, write "my family", "day", "the stone", "way". Then change "stone" to "sea".
   - Right: "my family" stays at 3 syllables. NOTES.md says that a line under X has no say in another line's sound.
   - Seen: it becomes 4, to rhyme with "sea". In the same way, "to find" makes "the wind" WYND. If that's wanted, the rule needs rewording.
6. **"Agreed" doesn't follow a correction of "agree".**
   - Input: write "agreed", "agrees", "agree", and correct "agree" to `AG-ree`.
   - Right: all three are marked `/ ˘`. NOTES.md says that such a word follows a correction of its stem.
   - Seen: "agrees" does, but "agreed" is ag-REED.

### For the owner to decide
- **An older notebook takes corrections away without a word.** With the editor open, correct "Nantucket", and then put back an earlier notebook.json, as a sync program might. The word is a guess again, with no warning and exit code 0. Rule 6 says that she never loses a correction without being told, but forgetting it in another window would leave the same file.
- **A plain miss can rest on a guess.** Under ABA, "Persephone", "sea", "me" shows a plain `B` on "sea" and a plain `B →A` on "me". Correct the name to per-SEF-uh-nee, and the miss moves to "sea". README.md names this gap, but she could rewrite the wrong line because of it.
- **"Prayer" misses "air" when a fit makes it two syllables,** as in "the cold air", "her prayer" under `x; 3; AA`. A test takes PRAY-er for another sound, like "blessed".
- **A form line that's typed in the editor does nothing.** Type `# form: haiku` at the top of a new poem. It stays a note, and is saved below `# form: free verse`.
- **A notebook.json that's a link out of its folder stops the editor and `--print`.** People who keep their settings in a repository often have one. The message tells the poet to edit package.stet.
