// Runs the view with no terminal, for the tests that read the screen.
import extra/term_ui as ui
import ./browser { Browser }
import ./catalog { Catalog }
import ./fixtures { catalog_from_csv, one_machine_each, survey_of }
import ./fleet { Row }
import ./survey { Survey }
import ./view

pub const down = "\x1b[B"
pub const left = "\x1b[D"
pub const right = "\x1b[C"

// `lines` are those that aren't blank, with one space between words.
pub type Screen { state: Browser, size: (Int, Int), lines: List<Text> }

pub fn Screen.of(surveyed: Survey, keys: Str = "", size: (Int, Int) = (80, 24)) -> Screen {
  drawn(Browser.new(surveyed), keys, size)
}

pub fn Screen.after(self, keys: Str) -> Screen { drawn(@state, keys, @size) }

fn drawn(take state: Browser, keys: Str, size: (Int, Int)) -> Screen {
  var session = ui.Session.new(size)
  session.send_keys(keys, uses_alt: false)
  frame = session.render((edit provider) => with ui.View = edit provider { view.show(edit state) })
  lines = frame.text().lines().filter(line => not line.is_blank()).map(line => squeezed(line))
  Screen { state, size, lines }
}

pub fn squeezed(line: Str) -> Text { line.words().list().join(" ") }

pub fn Screen.text(self) -> Text { @lines.join("\n") }

// The lines between the screen's rules.
pub fn Screen.sections(self) -> List<List<Text>> {
  var sections: List<List<Text>> = [[]]
  for line in @lines {
    if line.contains("──") { sections.push([]) } else { sections[sections.size - 1].push(line) }
  }

  sections
}

pub fn screen_of(known: Catalog, rows: [Row], keys: Str) -> Text {
  Screen.of(survey_of(rows, known), keys).text()
}

// The page of versions of the one product that's listed.
pub fn versions_screen(name: Str, oldest: Str, reported: [Str]) -> Text {
  rows = one_machine_each(reported.map(written => (name, written)))
  screen_of(catalog_from_csv(["Acme,{name},,{oldest}"]), rows, "\r\r")
}
