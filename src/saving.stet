// Loads the poet's work, and saves it as she goes.
import error
import io
import json
import extra/term_ui as ui
import ./app { App }
import ./consent { Consent }
import ./draft { Draft }
import ./notebook { Notebook }
import ./poem_file { Conflict, Poem, PoemFile }

const save_interval = 1s

pub data Paths { poem: Path, notebook_folder: Path }

// The editor's state, and what we know of its files.
pub type Workspace { pub state: App, file: PoemFile, has_conflict: Bool = false }

pub fn open(paths: Paths) -> Workspace {
  file = poem_file.open(paths.poem)
  book = load_notebook(paths.notebook_folder)
  Workspace { state: App(file.saved.text, file.saved.shape, book), file }
}

// Measures a poem that's already there, by its saved form and her corrections.
pub fn load_draft(paths: Paths) -> Draft {
  poem = poem_file.load(paths.poem)
  Draft(poem.text, poem.shape, load_notebook(paths.notebook_folder).corrections)
}

fn load_notebook(folder: Path) -> Notebook {
  notebook.load(folder) catch json.Error(e) {
    fail error.other("{notebook.file_in(folder).display()} is damaged: {e}")
  }
}

// This is part of the view. After a failure the poet goes on writing, and the save is tried again.
pub fn Workspace.autosave(edit self, paths: Paths) {
  // A dialog may cover the warning.
  Consent.set_in_frame(@has_conflict and @state.dialog is none)
  is_asked = ui.is_pressed(:char('s'), mods: :ctrl)
  if not ui.every("save", save_interval) and not is_asked { return }
  if is_asked { @file.is_hers = true }

  may_overwrite = is_asked and Consent.press(Clock.monotonic()) and @has_conflict
  @state.warnings = @save(paths, may_overwrite)
  if @has_conflict { @state.warnings.push("Ctrl-S overwrites it.") }
}

// Saves whatever has changed, and returns what went wrong.
pub fn Workspace.save(edit self, paths: Paths, may_overwrite: Bool = false) -> List<Text> {
  var problems = List<Text>()
  @sync_notebook(paths.notebook_folder) catch e {
    problems.push("Your notebook can't be kept up to date: {e}.")
  }

  @has_conflict = false
  @save_poem(paths.poem, may_overwrite) catch e {
    @has_conflict = e is Conflict(_)
    problems.push("The poem isn't saved: {e}.")
  }

  problems
}

// This also picks up what she has corrected in another window.
fn Workspace.sync_notebook(edit self, folder: Path) {
  if not io.exists(notebook.file_in(folder)) { @state.mark_notebook_unsaved() }
  if not @state.unsaved.is_empty() { notebook.save(folder, @state.unsaved) }
  @state.adopt_saved(notebook.load(folder))
}

fn Workspace.is_poem_saved(self, path: Path) -> Bool {
  @file.is_saved(path, @state.poem.text, @state.poem.shape)
}

fn Workspace.poem(self) -> Poem { Poem { text: @state.poem.text, shape: @state.poem.shape } }

fn Workspace.save_poem(edit self, path: Path, may_overwrite: Bool) {
  if not @is_poem_saved(path) { @file.save(path, @poem(), may_overwrite) }
}

// What would be lost if the program ended now.
pub fn Workspace.unsaved_work(self, paths: Paths) -> List<Text> {
  var work = @state.unsaved.map(change => change.describe())
  if not @is_poem_saved(paths.poem) { work.push(@poem().contents().trim_suffix("\n")) }
  work
}
