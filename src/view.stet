// The frame of the screen, and what each key does.
import extra/term_ui as ui
import extra/tui { Run, Style }
import ./browser { Browser, Summary }
import ./tables { style_for }

pub fn show(edit state: Browser) {
  ui.column(height: :fill, padding: (1, 0), () => {
    show_summary(state.summary)
    ui.separator()
    ui.text(trail(state), style: Style { bold: true })
    if not state.current.caption.is_empty() { show_caption(state.current.caption) }
    ui.separator()

    // Each page gets its own scroll position and column widths.
    ui.component(trail(state), () => state.select(tables.show(state.current)))
    ui.separator()
    show_filters(edit state)
    ui.key_help()
  })

  if not state.is_typing { handle_keys(edit state) }
}

fn show_summary(summary: Summary) {
  ui.row(() => {
    ui.label("Installed Software Inventory", style: Style { color: :cyan, bold: true })
    ui.spacer()
    if summary.dates is some((first, last)) { ui.label("scanned {first} to {last}") }
  })

  // On a row of its own, a long name can't crowd out the dates or the totals.
  if summary.office is some(office) {
    ui.label("Office: {office.name}", style: Style { bold: true })
  }

  tally = summary.tally
  ui.styled_text([
    Run { text: "Machines {tally.machines.with_commas()}   " },
    Run { text: "Flagged {tally.behind.with_commas()}   ", style: style_for(:behind) },
    Run { text: "Unreadable {tally.unreadable.with_commas()}   ", style: style_for(:unreadable) },
    Run {
      text: "Unassigned names {summary.unassigned.value.size.with_commas()}",
      style: style_for(:unassigned),
    },
  ])
}

// It wraps between phrases, so that a line stays beside its oldest supported version.
fn show_caption(phrases: [Text]) {
  ui.with_size(height: :fit, (width, _) => {
    var rows = List<Text>()
    for phrase in phrases {
      // A row keeps room for the comma that may end it.
      if edit rows.last() is some(row) and "{row}, {phrase},".size <= width {
        row.add(", {phrase}")
      } else {
        rows.push(phrase)
      }
    }

    ui.text(rows.join(",\n"))
  })
}

fn trail(state: Browser) -> Text {
  if state.above.is_empty() { return state.current.title }
  (state.above[1..].map(page => page.title) + [state.current.title]).join(" › ")
}

fn show_filters(edit state: Browser) {
  if state.is_behind_only and state.current.rows.value is :groups(_) {
    ui.label("Showing only what's behind or unassigned", style: style_for(:behind))
  }

  if not state.is_typing and state.current.query.is_empty() { return }
  ui.row(gap: 1, () => {
    ui.label("Find:")
    if not state.is_typing { return ui.label(state.current.query) }
    var query = copy state.current.query
    if ui.text_input("find", edit query) { state.is_typing = false }
    if query != state.current.query { state.find(query) }
  })

  if ui.is_pressed(:escape, help: "clear") {
    state.is_typing = false
    state.find("")
  }
}

fn handle_keys(edit state: Browser) {
  if ui.is_pressed(:enter, help: "open") or ui.is_pressed(:right) { state.descend() }
  if ui.is_pressed(:escape, help: "back") or ui.is_pressed(:left) or ui.is_pressed(:backspace) {
    state.go_back()
  }

  if ui.is_pressed(:char('n'), help: "names") { state.open_names() }
  if ui.is_pressed(:char('u'), help: "unassigned") { state.open_unassigned() }
  if ui.is_pressed(:char('b'), help: "behind") { state.toggle_behind_only() }
  if ui.is_pressed(:char('/'), help: "find") { state.is_typing = true }
  if ui.is_pressed(:char('q'), help: "quit") { ui.quit() }
}
