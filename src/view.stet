// What the screen shows, and what each key does.
import extra/term_ui as ui
import ./app { App }
import ./consent { Consent }
import ./form_dialog
import ./help
import ./looks
import ./saving { Paths, Workspace }
import ./status
import ./word_dialog

const save_interval = 1s

// After a save that fails, the poet goes on writing, and it's tried again.
pub fn show_and_save(edit work: Workspace, paths: Paths) {
  show(edit work.state)

  // A dialog may cover the warning.
  Consent.set_in_frame(work.state.has_conflict and work.state.dialog is none)

  is_due = ui.every("save", save_interval)
  if ui.is_pressed(:char('s'), mods: :ctrl) {
    has_read_warning = Consent.press(Clock.monotonic())
    work.save_on_request(paths, may_overwrite: has_read_warning and work.state.has_conflict)
  } else if is_due {
    work.save(paths)
  }
}

// All of the view that needs no disk or clock.
pub fn show(edit state: App) {
  ui.with_size(height: :fixed(1), (columns, _) => {
    ui.label(status.about_poem(state.poem, columns), style: looks.strong)
  })

  for warning in state.warnings { ui.text(warning, style: looks.bad) }
  if state.has_conflict { ui.text("Ctrl-S overwrites it.", style: looks.bad) }
  ui.with_size((columns, rows) => {
    state.page.arrange(state.poem, columns, rows)
    ui.canvas((edit frame) => state.page.draw(state.poem, edit frame))
  })

  ui.separator()
  ui.column(height: :at_most(3), () => ui.text(status.about_line(state.poem)))
  ui.styled_text(status.about_word(state.poem), wraps: false)

  if ui.is_pressed(:tab, help: "correct word") { word_dialog.open(edit state) }
  if ui.is_pressed(:char('f'), mods: :ctrl, help: "form") { form_dialog.open(edit state) }
  if ui.is_pressed(:function(1), help: "help") { state.dialog = :help }
  if ui.is_pressed(:char('q'), mods: :ctrl, help: "quit") { ui.quit() }
  ui.on_event(event => state.handle_event(event))

  end_cuts_at_other_keys(edit state)
  if state.dialog is not none { guard_dialog() }

  match state.dialog {
    none => ui.key_help()
    some(:correction(fields)) => word_dialog.show(edit state, fields)
    some(:help) => help.show(edit state)
    some(:forms(selected)) => form_dialog.show_list(edit state, selected)
    some(:definition(fields)) => form_dialog.show_definition(edit state, fields)
  }
}

// Any other key ends a run of cuts, even one that a shortcut or a dialog takes.
fn end_cuts_at_other_keys(edit state: App) {
  ui.intercept_keys(event => {
    state.note_key(event)
    false
  })
}

// These keys have to get ahead of a dialog, which would take them all.
fn guard_dialog() {
  ui.intercept_keys(event => {
    match event {
      :key(:char('q'), :ctrl) => ui.quit()
      :key(:char('z'), :ctrl) => {}  // She means undo, but it would suspend the program.
      else => return false
    }

    true
  })
}
