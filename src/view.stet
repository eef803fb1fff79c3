// The frame of the screen, and what each key does.
import extra/term_ui as ui
import extra/tui { Style }
import ./browser { Browser }
import ./tables

pub fn show(edit state: Browser) {
  ui.column(height: :fill, padding: (1, 0), () => {
    ui.text(trail(state), style: Style { bold: true })
    if state.current.caption is some(caption) { ui.label(caption) }
    ui.separator()

    // Each page gets its own scroll position and column widths.
    ui.component(trail(state), () => state.select(tables.show(state.current)))
    ui.separator()
    ui.key_help()
  })

  handle_keys(edit state)
}

fn trail(state: Browser) -> Text {
  if state.above.is_empty() { return state.current.title }
  (state.above[1..].map(page => page.title) + [state.current.title]).join(" › ")
}

fn handle_keys(edit state: Browser) {
  if ui.is_pressed(:enter, help: "open") or ui.is_pressed(:right) { state.descend() }
  if ui.is_pressed(:escape, help: "back") or ui.is_pressed(:left) or ui.is_pressed(:backspace) {
    state.go_back()
  }

  if ui.is_pressed(:char('n'), help: "names") { state.open_names() }
  if ui.is_pressed(:char('q'), help: "quit") { ui.quit() }
}
