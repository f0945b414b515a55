// verse [--print] POEM
//
// A poetry editor that counts syllables, marks stresses and letters rhymes.
import cli
import io
import screen_io { ScreenIo }
import system
import terminal
import extra/term_ui as ui
import ./consent { Consent, ReadingTimer, WatchedScreen }
import ./notebook
import ./printout
import ./saving { Paths, Workspace }
import ./view

// Edits the poem in the file POEM, and measures it against a form. F1 shows the keys.
data Options {
  poem: cli.File,
  print: Bool,  // write the poem with its margin to standard output, and don't edit it
}

Options is cli.Cli { poem as "POEM" }

// How long the program has to finish after a signal such as SIGTERM.
const time_to_stop = 5s

// Runs the view until it ends, and saves as it goes.
pub fn run_view(edit work: Workspace, paths: Paths) -> ui.Ending {
  // With the mouse off, the terminal can still select text to copy.
  options = ui.Options { uses_mouse: false }
  with Consent = ReadingTimer(), ScreenIo = WatchedScreen {} {
    ui.run(edit work, options, (edit current, edit provider) => with ui.View = edit provider {
      view.show_and_save(edit current, paths)
    })
  }
}

// Takes over the terminal, runs the view, and then puts the terminal back.
fn run_on_screen(edit work: Workspace, paths: Paths) -> ui.Ending {
  (ending, received) = terminal.full_screen(time_to_stop, screen => with ScreenIo = screen.io() {
    run_view(edit work, paths)
  })

  // If a signal stopped the program, it exits by that signal once main has returned.
  if received is some(signal) { Signals.exit_with_signal(signal) }
  ending
}

fn edit_poem(paths: Paths) -> u8 {
  var work = saving.open(paths) catch e { return io.report(1, "verse: {e}") }
  code: u8 = (if run_on_screen(edit work, paths) is :quit { 0 } else { 130 }) catch e {
    io.report(1, "verse: can't use the terminal: {e}")
  }

  // The poet's work is saved however the screen ended.
  work.save(paths)
  unsaved = work.unsaved_work(paths)
  if unsaved.is_empty() { return code }
  for text in unsaved { Console.print(text) }
  problems = work.state.warnings.join(" ")
  io.report(1, "verse: {system.unquoted_line(problems)} What wasn't saved is printed above.")
}

fn print_poem(paths: Paths) -> u8 {
  poem = saving.load_draft(paths) catch e { return io.report(1, "verse: {e}") }
  io.with_stdout(add => add(printout.text(poem))) catch e {
    return io.report(1, "verse: the poem wasn't all printed: {e}")
  }

  0
}

pub fn main() -> u8 {
  // Only the editor creates or changes a file, or reads keys, and --print never starts it.
  claim never uses files except [files.read, edit_poem]
  claim never uses Stdin except [edit_poem]
  claim before edit_poem(_) { last cli.read<Options> returned asked and not asked.print }

  options = cli.read<Options>("verse") catch e { return cli.report(e) }
  notebook_folder = notebook.find_folder() catch e { return io.report(2, "verse: {e}") }
  paths = Paths { poem: options.poem.path(), notebook_folder }
  if options.print { print_poem(paths) } else { edit_poem(paths) }
}
