// Loads the poet's work, and saves it as she goes.
import io
import extra/term_ui as ui
import ./app { App }
import ./notebook { Notebook }
import ./poem_file { Conflict, Poem, PoemFile }

const save_interval = 1s

pub data Paths { poem: Path }

// The editor's state, and what we know of its files.
pub type Workspace { pub state: App, file: PoemFile, has_conflict: Bool = false }

pub fn open(paths: Paths) -> Workspace {
  file = poem_file.open(paths.poem)
  Workspace { state: App(file.saved.text, file.saved.shape, Notebook {}), file }
}

// This is part of the view. After a failure the poet goes on writing, and the save is tried again.
pub fn Workspace.autosave(edit self, paths: Paths) {
  is_asked = ui.is_pressed(:char('s'), mods: :ctrl)
  if not ui.every("save", save_interval) and not is_asked { return }

  // She has to have been warned before Ctrl-S overwrites anything.
  problem = @save(paths, may_overwrite: is_asked and @has_conflict)
  @state.warning =
    problem.map(text => if @has_conflict { "{text}. Ctrl-S overwrites it." } else { text })
}

fn Workspace.is_poem_saved(self) -> Bool { @file.holds(@state.poem.text, @state.poem.shape) }

// Saves whatever has changed, and returns what went wrong, if anything did.
pub fn Workspace.save(edit self, paths: Paths, may_overwrite: Bool = false) -> Text? {
  @has_conflict = false
  if @is_poem_saved() { return none }
  poem = Poem { text: @state.poem.text, shape: @state.poem.shape }
  @file.save(paths.poem, poem, may_overwrite) catch e {
    @has_conflict = e is Conflict(_)
    return match e {
      Conflict(_) => "The poem isn't saved: something else changed its file"
      io.Error(reason) => "The poem isn't saved: {reason}"
    }
  }

  none
}

// What would be lost if the program ended now.
pub fn Workspace.unsaved_text(self) -> Text {
  if @is_poem_saved() { "" } else { @state.poem.text }
}
