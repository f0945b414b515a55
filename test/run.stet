// Types into the built program, PROGRAM, on a terminal of its own, and checks what it draws.
//
// The poem is as long as Paradise Lost. Whole screens are tested with a ui.Session.
import exec
import io
import net
import settings
import tasks
import extra/tui

// Plays the program's output on `screen`, which is a terminal emulator, until that shows `text`.
fn wait_for(terminal: net.Conn, edit screen: tui.Pane, text: Str) {
  while not screen.frame(0).text().contains(text) {
    output = tasks.limit_waits(10s, () => terminal.next()) catch _ { none }
    _ = screen.push(output else panic("it didn't show {text}, but {screen.frame(0).text()}"))
  }
}

fn main() {
  write_epic("10", "Fits, reading fire as FYR (1).")
  io.remove_tree("data")
  write_epic("iambic 5", "Off the beat: “adamantine”.")
  type_ahead_of_warning(["a", "b", "\x13", "\x13"])

  // The editor comes to the second Ctrl-S seconds after it has drawn the warning.
  type_ahead_of_warning(["\x13", "abcdefghijkl", "\x13"])
}

const verses = "Of man's first disobedience, and the fruit\n".repeat(10_564)

fn start_editor() -> exec.Child {
  program = settings.program("PROGRAM") else panic("PROGRAM isn't set")
  options = exec.Start {
    input: :terminal,
    output: :terminal,
    rows: 24,
    columns: 80,
    settings: [exec.EnvVar { name: "XDG_DATA_HOME", value: "data" }],
    input_permit: exec.any_input(),
  }

  :started(child) = exec.start("{program} poem.txt", options) else panic("it didn't start")
  child
}

fn quit(terminal: net.Conn) {
  terminal.add("\x11".bytes)

  // Read to the end, since it can't end while the terminal's buffer is full.
  while tasks.limit_waits(10s, () => terminal.next()) is not none {}
}

// Adds a line to the poem, waits for this sentence about it, and corrects its last word.
fn write_epic(lengths: Str, sentence: Str) {
  epic = "# form: blank verse; {lengths}; ; repeats\n{verses}"
  io.save("poem.txt", epic)
  child = start_editor()
  terminal = Exec.stream(child, :input) else panic("it has no terminal")
  var screen = tui.Pane.new(80, 24, 0)
  wait_for(terminal, edit screen, "10,564 lines · 10,564 fit")
  last_line = "In adamantine chains and penal fire"
  terminal.add("\x1b[200~\r{last_line}\x1b[201~".bytes)
  wait_for(terminal, edit screen, sentence)
  terminal.add("\t\x15FYR\r".bytes)
  wait_for(terminal, edit screen, "fire (yours): FYR")
  quit(terminal)
  if not exec.wait_for_end(child) is :exited(0) { panic("it didn't end cleanly") }
  if io.read_text("poem.txt") != "{epic}{last_line}\n" { panic("the poem wasn't saved") }
  if not io.read_text("data/verse/notebook.json").contains("FYR") {
    panic("the correction wasn't saved")
  }
}

// Changes the file from outside, and then types faster than the editor can measure the poem.
fn type_ahead_of_warning(bursts: [Str]) {
  io.save("poem.txt", verses)
  child = start_editor()
  terminal = Exec.stream(child, :input) else panic("it has no terminal")
  var screen = tui.Pane.new(80, 24, 0)
  wait_for(terminal, edit screen, "10,564 lines")
  theirs = "{verses}the night is cold\n"
  io.save("poem.txt", theirs)
  for keys in bursts {
    terminal.add(keys.bytes)
    _ = tasks.sleep(100ms)
  }

  // Once this word is shown, it has caught up.
  terminal.add("\x1b[200~ sea\x1b[201~".bytes)
  wait_for(terminal, edit screen, "sea (listed)")
  if io.read_text("poem.txt") != theirs { panic("the added line was overwritten") }
  wait_for(terminal, edit screen, "Ctrl-S overwrites it.")
  quit(terminal)
  if not exec.wait_for_end(child) is :exited(1) { panic("it didn't say that the poem is unsaved") }
}
