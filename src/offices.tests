// Which spellings are one office, and what --office shows.
import ./fixtures {
  AccentPicks, offices_inventory, offices_supported, plain_and_accented, row, small_catalog,
  survey_of, with_invisible,
}
import ./fleet { Fleet, Office, Row }
import ./machine { Machine }
import ./screens { Screen, down, screen_of }
import ./sheets
import ./survey { Survey }

fn offices_of(rows: [Row]) -> List<Text> {
  survey_of(rows).machines.map(computer => computer.office)
}

fn machines_in(typed: Str, rows: [Row]) -> List<Frozen<Machine>> {
  office = Office.named(typed) else panic("a blank office")
  survey_of(rows, small_catalog(), office).machines
}

test "offices are compared without case, and a disagreement shows" {
  rows = [("a", "Rome"), ("b", "ROME"), ("b", ""), ("c", "rome"), ("c", "Oslo"), ("d", "")].map(
    ((name, office)) => row(name, office, 1, "Firefox", "120")
  )
  offices = survey_of(rows).machines.map(computer => computer.office)
  expect offices == ["Rome", "Rome", "Oslo + Rome", "(no office)"]
}

test "an office's case is ignored in any alphabet" {
  rows = [row("a", "Москва", 1, "Firefox", "1"), row("b", "МОСКВА", 1, "Firefox", "1")]
  expect survey_of(rows).machines[1].office == "Москва"
}

test "an invisible office is no office" {
  rows = [
    row("a", "Oslo", 1, "Firefox", "1"),
    row("a", each(with_invisible("")), 1, "Firefox", "1"),
  ]
  expect survey_of(rows).machines[0].office == "Oslo"
}

test "Latin accents never make a second office" (picks: AccentPicks) {
  (plain, marked) = plain_and_accented(picks)
  for (first, second) in [(plain, marked), (marked, plain.upper_ascii())] {
    rows = [("a", first), ("b", second), ("c", second), ("c", first)].map(
      ((name, office)) => row(name, office, 1, "Firefox", "120")
    )
    expect offices_of(rows) == [first, first, first]
  }
}

test "offices that differ in more than Latin accents stay apart" {
  for (first, second) in [
    ("Йошкар-Ола", "Иошкар-Ола"),
    ("Café Орёл", "Café Орел"),
    ("ガス", "カス"),
    ("पुणे", "पण"),
    ("Næstved", "Naestved"),
    ("Köln", "Koeln"),
    ("São Paulo", "Sao-Paulo"),
  ] {
    expect offices_of([row("a", first, 1, "Firefox", "1"), row("b", second, 1, "Firefox", "1")])
      == [first, second]
  }
}

test "an office is one row, with or without its accents" {
  rows = [
    ("pc1", "Montréal"),
    ("pc2", "MONTREAL"),
    ("pc3", "Montréal"),
    ("pc3", "Montreal"),
    ("pc4", "Łódź"),
    ("pc5", "Lodz"),
  ].map(((machine, office)) => row(machine, office, 1, "Firefox", "100"))
  expect screen_of(small_catalog(), rows, "\r\r\r").contains("""
    Office Machines Behind Unreadable
    Montréal 3 3 0 behind, needs 115.0
    Łódź 2 2 0 behind, needs 115.0
    ─
    """)
}

// All of Unicode's spaces.
const spaces = " \t\n\u{b}\u{c}\r\u{85}\u{a0}\u{1680}\u{2000}\u{2001}\u{2002}\u{2003}\u{2004}"
  + "\u{2005}\u{2006}\u{2007}\u{2008}\u{2009}\u{200a}\u{2028}\u{2029}\u{202f}\u{205f}\u{3000}"

// A run of spaces. Each may have an invisible character after it.
type Gap = List<(u8, Bool)> where it.size > 0

fn spaced(words: [Str], gap: Gap) -> Text {
  kinds = spaces.char_list()
  run = gap.map(
    ((pick, is_marked)) => "{kinds[pick % kinds.size]}{if is_marked { "\u{200e}" } else { "" }}"
  )
  words.join(run.join(""))
}

test "any run of spaces in an office is one space, and nothing else is" (gaps: [Gap; 3]) {
  words = each("Le Mans Nord", "Нижний Новгород", "上海 浦东").words().list()
  others = ["", "-", "'", "’", " - "].map(joint => words.join(joint))
  offices = [spaced(words, gaps[0]), spaced(words, gaps[1])] + others
  rows = List.filled_by(offices.size, at => row("pc{at}", offices[at], 1, "Firefox", "100"))
  expect machines_in(spaced(words, gaps[2]), rows).map(computer => computer.name) == ["pc0", "pc1"]
  shown = offices_of(rows)
  expect shown[0] == shown[1] and shown[2..] == others
}

test "an office is one office, whatever its spaces" {
  var rows = [
    row("pc1", "Paris Nord", 1, "Firefox", "128"),
    row("pc2", "Paris\u{a0}Nord", 1, "Firefox", "100"),
    row("pc3", "Paris  Nord", 1, "Firefox", "100"),
    row("pc4", "Paris-Nord", 1, "Firefox", "100"),
  ]
  rows.rotate_left(each(0..4))
  for space in [" ", "\u{a0}", "\u{3000}"] {
    surveyed = survey_of(rows, small_catalog(), Office.named("Paris{space}Nord"))
    expect Screen.of(surveyed).text().contains("Machines 3 Flagged 2")
  }

  expect screen_of(small_catalog(), rows, "\r\r\r").contains("""
    Office Machines Behind Unreadable
    Paris Nord 2 2 0 behind, needs 115.0
    Paris-Nord 1 1 0 behind, needs 115.0
    ─
    """)
  expect screen_of(small_catalog(), rows, "\r\r\r/paris nord").contains("\nParis Nord 2 2 0")
}

test "an office is found by its whole name" {
  rows = [("a", "Paris"), ("b", "Paris Nord"), ("c", ""), ("d", "PARIS")].map(
    ((name, office)) => row(name, office, 1, "Firefox", "120")
  )
  expect machines_in("Paris", rows).map(computer => computer.name) == ["a", "d"]
  expect machines_in("Paris Nord", rows).map(computer => computer.name) == ["b"]
  expect machines_in(each("Par", "Nord", "ParisNord", "(no office)"), rows).is_empty()
}

test "every spelling of an office gives the same machines" (picks: AccentPicks) {
  (plain, marked) = plain_and_accented(picks)
  rows = [("a", marked), ("b", plain + "x"), ("c", plain.upper_ascii())].map(
    ((name, office)) => row(name, office, 1, "Firefox", "100")
  )
  expect machines_in(plain, rows).map(computer => computer.name) == ["a", "c"]
  for typed in [marked, plain.upper_ascii(), " {marked}\t", "\u{200e}\u{a0}{plain}\u{3000}"] {
    expect machines_in(typed, rows) == machines_in(plain, rows)
  }
}

test "a machine that has moved is shown only for its new office" {
  var rows = [row("pc1", "Oslo", 1, "Firefox", "99"), row("PC1", "Rome", 2, "Firefox", "120")]
  if each(false, true) { rows.reverse() }
  expect machines_in("Oslo", rows).is_empty()
  expect machines_in("Rome", rows) is [only] and not only.is_flagged()
}

test "a machine that two offices reported on one date is shown whole for both" {
  rows = [row("pc1", "Berlin", 1, "Firefox", "120"), row("pc1", "Paris", 1, "Firefox", "99")]
  machines = machines_in(each("Berlin", "Paris"), rows)
  expect machines is [only] and only.is_flagged() and only.office == "Berlin + Paris"
  expect machines == survey_of(rows).machines
}

// A blank name gives the whole company.
fn office_screen(typed: Str, keys: Str, more_rows: Str = "") -> Text {
  var machines = Fleet.new()
  sheets.read_inventory(offices_inventory + more_rows, edit machines)
  known = sheets.read_supported(offices_supported)
  Screen.of(Survey.of(machines, known, Office.named(typed)), keys).text()
}

test "without an office, the top has the company's totals and names no office" {
  expect office_screen("", "").starts_with("""
    Installed Software Inventory scanned 2026-11-20 to 2026-12-09
    Machines 5 Flagged 2 Unreadable 1 Unassigned names 2
    ─
    """)
}

test "an office has its own totals, dates and publishers, under the name that was typed" {
  (typed, shown) = each(("lodz", "lodz"), (" ŁÓDŹ ", "ŁÓDŹ"))
  screen = office_screen(typed, "")
  expect screen.starts_with("""
    Installed Software Inventory scanned 2026-12-01 to 2026-12-03
    Office: {shown}
    Machines 2 Flagged 1 Unreadable 0 Unassigned names 1
    """)
  expect screen.contains("\nMozilla 2 1 0 ") and screen.contains("\nOracle 1 0 0 ")
}

test "an office has its own raw names and versions, and all of a product's lines" {
  names = office_screen("lodz", "n")
  expect names.contains("\nFirefox 1 ") and names.contains("\nFirefox (x64 pl) 1 ")
  expect names.contains("Versions as reported: \"100\"\n") and not names.contains("x64 fr")
  unassigned = office_screen("lodz", "u")
  expect unassigned.contains("Reason\nPłatnik 1 ") and not unassigned.contains("Ciel")
  java = office_screen("lodz", "{down}\r\r")
  expect java.contains("Lines: 8 from 8.0.381, 11 from 11.0.20\n─")
  expect java.contains("Unreadable\n8.0.402 8 1 0 0 supported\n─")
}

test "every page names the office, down to a machine's inventory" {
  (keys, rows) = each(
    ("", "Oracle 1 1 0"),
    ("\r", "Java 1 1 0"),
    ("\r\r", "11.0.2 11 1 1 0"),
    ("\r\r\r", "Paris 1 1 0"),
    ("\r\r\r\r", "pc3 2026-11-20 behind"),
    (
      "\r\r\r\r\r",
      "Java Java 11.0.2 11.0.20 behind\nFirefox (x64 fr) Firefox 128 115.0 supported\n─",
    ),
    ("n", "Java 1 product name"),
    ("u", "Nothing to show."),
    ("b/ora", "Oracle 1 1 0"),
  )
  screen = office_screen("Paris", keys)
  expect screen.contains("\n{rows}") and screen.starts_with("""
    Installed Software Inventory scanned 2026-11-20 to 2026-11-20
    Office: Paris
    Machines 1 Flagged 1 Unreadable 0 Unassigned names 0
    """)
}

test "an office with nothing installed has its machine, and no publishers" {
  screen = office_screen("Oslo", each("", "\r", "n"))
  expect screen.contains("Office: Oslo\nMachines 1 Flagged 0 ")
  expect screen.contains("─\nNothing to show.\n─")
}

test "a long office is cut, and the totals and dates stay, even on a crowded page" {
  name = each("Saint-Rémy ", "上海", "a\nb").repeat(60)
  rows = List.filled_by(30, at => "pc6,\"{name}\",2026-12-24,{"Long ".repeat(200)}Tool{at},1\n")
  top = office_screen(name, each("", "u", "u/long", "\r\r\r\r\r"), rows.join("")).lines()
  expect top[0] == "Installed Software Inventory scanned 2026-12-24 to 2026-12-24"
  expect top[1].starts_with("Office: {name.replace("\n", "?").first_bytes(60)}")
  expect top[1].ends_with("…")
  expect top[2] == "Machines 1 Flagged 0 Unreadable 0 Unassigned names 30"
}
