import ./fixtures { java_by_line, one_machine_each, row, small_catalog, survey_of }
import ./fleet { Row }
import ./screens { Screen, down, left, right, screen_of }

fn office_rows() -> List<Row> {
  [
    row("ber-1", "Berlin", 1, "Firefox", "52"),
    row("ber-1", "Berlin", 9, "Mozilla Firefox ESR (x64 de)", "102,3"),
    row("ber-1", "Berlin", 9, "Firefox", "120"),
    row("ber-1", "Berlin", 9, "Acrobat Reader", "24"),
    row("ber-2", "Berlin", 8, "Firefox", "v120.0"),
    row("ber-2", "Berlin", 8, "Reader (Deutsch)", "11"),
    row("sha-1", "上海", 7, "火狐", "n/a"),
    row("sha-1", "上海", 7, "Mystery Tool 2", "2"),
  ]
}

fn browser_of(rows: [Row]) -> Browser { Browser.new(survey_of(rows)) }

fn screen_after(keys: Str) -> Text { screen_of(small_catalog(), office_rows(), keys) }

test "publishers come first, with the most behind at the top and the unassigned after them" {
  expect screen_after("").contains("""
    Publisher Machines Behind Unreadable
    Mozilla 3 1 1 ■■■■······
    Adobe 1 0 0 ··········
    Unassigned: ambiguous 1
    Unassigned: unknown 1
    """)
}

test "Enter descends to product, version, office and machine" {
  expect screen_after("\r").contains("Firefox 3 1 1 ■■■■······ needs 115.0")
  expect screen_after("\r\r").contains("""
    102.3 1 1 0 behind, needs 115.0
    120.0 1 0 0 supported
    unreadable 1 0 1 unreadable
    """)
  expect screen_after("\r\r\r").contains("Berlin 1 1 0")
  machines = screen_after("\r\r\r\r")
  expect machines.contains("Mozilla › Firefox › 102.3 › Berlin")
  expect machines.contains("ber-1 2026-03-09 behind 102.3, 120.0")
}

test "a machine opens to show its whole latest inventory" {
  screen = screen_after("\r\r\r\r\r")
  expect screen.contains("ber-1\nLatest inventory 2026-03-09: flagged")
  expect screen.contains("""
    Raw name Product Version Needs Status
    Mozilla Firefox ESR (x64 de) Firefox 102,3 115.0 behind
    Acrobat Reader Acrobat Reader 24 23.6 supported
    Firefox Firefox 120 115.0 supported
    ─
    """)
}

test "an unassigned name leads to its machines too" {
  expect screen_after("{down}{down}\r").contains("Reader (Deutsch) 1 could be Acrobat Reader")
  expect screen_after("{down}{down}\r\r\r\r\r")
    .contains("ber-2\nLatest inventory 2026-03-08: not flagged")
}

test "going back returns to the row that was opened" {
  expect screen_after("{down}\r{left}\r").contains("Acrobat Reader 1 0 0")
  expect screen_after("\r{left}{left}") == screen_after("")
}

test "the arrows, Home, End, Backspace and Escape reach any machine of a long page, and go back" {
  (home, end, backspace, escape) = ("\x1b[H", "\x1b[F", "\x7f", "\x1b")
  top = Screen.of(
    survey_of(List.filled_by(40, at => row("pc{at + 10}", "Oslo", 1, "Firefox", "100")))
  )
  last = top.after(right.repeat(4) + end + right)
  expect last.text().contains("\nMozilla › Firefox › 100.0 › Oslo › pc49\n")
  expect last.after(each("n", "\r")).text() == last.text()

  first = last.after(backspace + home + right)
  expect first.text().contains("\nMozilla › Firefox › 100.0 › Oslo › pc10\n")
  expect first.after(escape.repeat(4)).text() != top.text()
  expect first.after(escape.repeat(5)).text() == top.text()
}

test "n opens a group at any level, to show its raw names and their reasons" {
  screen = screen_after("\r".repeat(each(0..5)) + "n" + down)
  expect screen.contains("Raw names in") and not screen.contains("Acrobat")
  expect screen.replace("\n", " ").contains(
    `Reason: product name "Mozilla Firefox"; ignored edition "ESR", architecture "x64", language "de"`
  )
  expect screen.contains(`Versions as reported: "102,3"`)
}

test "every page has the company's totals" {
  expect screen_after(each("", "\r\r", "n")).starts_with("""
    Installed Software Inventory scanned 2026-03-07 to 2026-03-09
    Machines 3 Flagged 1 Unreadable 1 Unassigned names 2
    """)
}

test "u lists the unassigned names from anywhere" {
  screen = screen_after(each("u", "\r\r\ru", "uu"))
  expect screen.contains("Reason\nReader (Deutsch) 1 could be Acrobat Reader (Adobe)")
  expect screen.contains("Mystery Tool 2 1 no product or alias")
  expect screen == screen_after("u")
}

test "b hides the groups with nobody behind, but not the unassigned" {
  screen = screen_after(each("b", "\rb{left}"))
  expect screen.contains("Mozilla") and screen.contains("Unassigned: ambiguous")
  expect not screen.contains("Adobe")
  expect not screen_after("b\r\r").contains("120.0")
  expect screen_after("bb") == screen_after("")
}

test "the selection stays on its group when others are hidden" {
  expect screen_after("{down}{down}b\r").contains("Reader (Deutsch)")
}

test "the selection stays on its name or program, after b or when a filter is cleared" {
  names = ["Alpha", "Bravo", "Charlie", "Delta"]
  rows = names.map(name => row("pc1", "Oslo", 1, name, "1"))
  page = each("u", "n", "\r\r\r\r\r")
  expect screen_of(small_catalog(), rows, "{page}{down}{down}b").contains("─\nCharlie\nReason:")
  cleared = screen_of(small_catalog(), rows, "{page}{down}{down}b/del\r\x1b")
  expect cleared.contains("─\nDelta\nReason:")
  expect names.all(name => cleared.contains("\n{name} 1 "))
}

test "a selection far down a page is still in view when the filter is cleared" {
  rows = List.filled_by(60, at => row("pc1", "Oslo", 1, "Tool{at + 10}", "1"))
  screen = screen_of(small_catalog(), rows, each("u", "\r\r\r\r\r") + "/tool65\r\x1b")
  expect screen.contains("\nTool64 1 ") and screen.contains("\nTool65 1 ")
  expect screen.contains("─\nTool65\nReason:")
}

test "/ narrows a page as it's typed, and Escape clears it" {
  expect not screen_after("/ÁDO").contains("Mozilla")
  expect screen_after("/ado\r\r").contains("Acrobat Reader 1 0 0")
  expect screen_after("/unass{down}\rn").contains("Mystery Tool 2")
  expect screen_after("/qbnu").contains("Nothing to show.")
  expect not screen_after("u/myst").contains("Reader")
  expect not screen_after("\r\r\r\r\r/acro").contains("ESR")
  expect screen_after("\r\r{down}{down}\r\r\r/firefox").contains("火狐 Firefox n/a")
  expect screen_after(each("/ado\x1b", "/ado\r\x1b")) == screen_after("")
}

test "/ finds a Persian office with or without its invisible character" {
  rows = [row("pc1", "Oslo", 1, "Firefox", "1"), row("pc2", "خرم\u{200c}آباد", 1, "Firefox", "1")]
  screen = screen_of(small_catalog(), rows, "\r\r\r/" + each("خرم\u{200c}آباد", "خرمآباد"))
  expect screen.contains(" 1 1 0 behind") and not screen.contains("Oslo")
}

test "no keys break the browser of a product with lines" (
  choices: List<u8>,
  width: u8,
  height: u8,
) {
  rows = one_machine_each("7 8u402 11 22 ?".words().map(written => ("Java", written)))
  press_any(Browser.new(survey_of(rows, java_by_line())), choices, width, height)
}

test "no keys break the browser, on any screen and with any data" (
  choices: List<u8>,
  width: u8,
  height: u8,
  is_empty: Bool,
) {
  press_any(browser_of(if is_empty { [] } else { office_rows() }), choices, width, height)
}

fn press_any(take state: Browser, choices: [u8], width: u8, height: u8) {
  var session = ui.Session.new((width % 100, height % 30))
  _ = session.render((edit provider) => with ui.View = edit provider { show(edit state) })
  for choice in choices.first_items(50) {
    events = session.active_events()
    session.send_event(events[choice % events.size])
    _ = session.render((edit provider) => with ui.View = edit provider { show(edit state) })
  }
}
