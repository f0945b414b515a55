// Loads the poet's work, and saves it as she goes.
import error
import io
import json
import ./app { App }
import ./draft { Draft }
import ./notebook { Notebook }
import ./poem_file { Conflict, Poem, PoemFile }

pub data Paths { poem: Path, notebook_folder: Path }

// The editor's state, and what we know of its files.
pub type Workspace { pub state: App, file: PoemFile }

pub fn open(paths: Paths) -> Workspace {
  file = poem_file.open(paths.poem)
  book = load_notebook(paths.notebook_folder)
  Workspace { state: App(file.saved.text, file.saved.shape, book), file }
}

// Measures a poem that's already there, by its saved form and her corrections.
pub fn load_draft(paths: Paths) -> Draft {
  poem = poem_file.load(paths.poem)
  Draft(poem.text, poem.shape, load_notebook(paths.notebook_folder).corrections)
}

fn load_notebook(folder: Path) -> Notebook {
  notebook.load(folder) catch json.Error(e) {
    fail error.other("{notebook.file_in(folder).display()} is damaged: {e}")
  }
}

// Saves whatever has changed, and leaves a warning for each thing that went wrong.
pub fn Workspace.save(edit self, paths: Paths, may_overwrite: Bool = false) {
  (@state.warnings, @state.has_conflict) = ([], false)
  @sync_notebook(paths.notebook_folder) catch e {
    @state.warnings.push("Your notebook can't be kept up to date: {e}.")
  }

  @save_poem(paths.poem, may_overwrite) catch e {
    @state.has_conflict = e is Conflict(_)
    @state.warnings.push("The poem isn't saved: {e}.")
  }
}

// When she asks, even a poem that she has only read is saved.
pub fn Workspace.save_on_request(edit self, paths: Paths, may_overwrite: Bool) {
  @file.make_hers()
  @save(paths, may_overwrite)
}

// This also picks up what she has corrected in another window.
fn Workspace.sync_notebook(edit self, folder: Path) {
  if not io.exists(notebook.file_in(folder)) { @state.mark_notebook_unsaved() }
  if not @state.unsaved.is_empty() { notebook.save(folder, @state.unsaved) }
  @state.adopt_saved(notebook.load(folder))
}

fn Workspace.is_poem_saved(self, path: Path) -> Bool {
  @file.is_saved(path, @state.poem.text, @state.poem.shape)
}

fn Workspace.poem(self) -> Poem { Poem { text: @state.poem.text, shape: @state.poem.shape } }

fn Workspace.save_poem(edit self, path: Path, may_overwrite: Bool) {
  if not @is_poem_saved(path) { @file.save(path, @poem(), may_overwrite) }
}

// What would be lost if the program ended now.
pub fn Workspace.unsaved_work(self, paths: Paths) -> List<Text> {
  var work = @state.unsaved.map(change => change.describe())
  if not @is_poem_saved(paths.poem) { work.push(@poem().contents().trim_suffix("\n")) }
  work
}
