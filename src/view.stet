// What the screen shows, and what each key does.
import extra/term_ui as ui
import ./app { App }

pub fn show(edit state: App) {
  ui.with_size((columns, rows) => {
    state.page.arrange(state.poem, columns, rows)
    ui.canvas((edit frame) => state.page.draw(state.poem, edit frame))
  })

  if ui.is_pressed(:char('q'), mods: :ctrl, help: "quit") { ui.quit() }
  ui.on_event(event => state.page.handle_event(edit state.poem, event))
  ui.key_help()
}
