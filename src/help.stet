// The dialog that explains the marks, the margin and the keys.
import extra/term_ui as ui
import extra/tui { Run, Style }
import ./app { App }
import ./looks

const sample_width = 16

pub fn show(edit state: App) {
  ui.dialog("help", "Verse With a Margin", width: :fixed(74), () => {
    explain("/ ˘", "a stressed syllable, and an unstressed one")
    explain("\\", "an unstressed syllable that carries a beat")
    explain("!", "a stress of a word that's off the beat")
    explain("✓ 5/5", "some reading of the line has the form's count", looks.good)
    explain("✗ 4/5", "no reading has it", looks.bad)
    explain("✓ 10+1/10", "it fits, with a weak ending after the last beat", looks.good)
    explain("✓!", "it fits, but a word is off the beat", looks.good)
    explain("C →A", "the line has rhyme C, and the form wants A", looks.bad)
    explain("?", "the count, the beat or the letter rests on a guess", looks.doubtful)
    explain("slithy", "a word whose pronunciation is guessed", looks.of_source(:guessed))
    explain("Persephone", "a word that you've corrected", looks.of_source(:corrected))
    explain("# Title", "a line that starts with # isn't measured", looks.quiet)
    ui.separator()
    explain("Tab", "correct the word at the cursor, for all your poems")
    explain("Ctrl-F", "choose or define a form")
    explain("Ctrl-Z, Ctrl-R", "undo, redo")
    explain("Ctrl-K, Ctrl-Y", "cut to the line's end, put the cut back")
    explain("Ctrl-S", "save now (the poem is also saved every second)")
    explain("Ctrl-Q", "save and quit")
    if ui.is_pressed(:escape, help: "close") or ui.is_pressed(:function(1)) { state.dialog = none }
    ui.key_help()
  })
}

fn explain(sample: Str, meaning: Str, style: Style = looks.strong) {
  gap = " ".repeat(sample_width - sample.char_count())
  ui.styled_text([Run { text: sample, style }, Run { text: gap + meaning }])
}
