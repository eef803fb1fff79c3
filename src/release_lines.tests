// How a product with release lines is judged and shown. support.tests has the lines themselves.
import time { Date }
import ./fixtures { catalog_from_csv, java_by_line, java_catalog, one_machine_each, row, survey_of }
import ./fleet { Row }
import ./install { Install, Naming }
import ./screens { down, screen_of }

test "the version chooses the line, and a number in the name never does" {
  for (raw, written, expected) in [
    ("Java 8 Update 402", "8.0.4020.6", "line 8, needs 8.0.381, supported"),
    ("Java 8", "11.0.2", "line 11, needs 11.0.20, behind"),
    ("JRE", "11.0.2", "line 11, needs 11.0.20, behind"),
    ("Java", "21 beta", "line 21, needs 21.0.2, behind"),
    ("Java 11", "", "line -, needs -, unreadable"),
  ] {
    found = Install.new(Frozen.of(Naming.of(raw, java_by_line())), written)
    line = found.line()?.label() else "-"
    needed = found.needed()?.label() else "-"
    expect "line {line}, needs {needed}, {found.standing.name}" == expected
  }
}

test "an unreadable version of a product without lines still needs its oldest" {
  expect Install.new(Frozen.of(Naming.of("Java", java_catalog())), "").needed()?.label()
    == "8.0.381"
}

test "with lines, a machine counts under its oldest copy that's behind" {
  for (copies, counted, is_flagged) in [
    ("8u402,11.0.2,21.0.1", "11.0.2", true),
    ("8u402,21.0.2", "8.0.402", false),
    ("8u402,", "unreadable", false),
    ("8u402,11.0.2,", "11.0.2", true),
    ("8u402,17,22", "17.0", true),
  ] {
    rows = copies.split(',').map(written => row("pc1", "Oslo", 1, "Java", written))
    for ordered in [rows, rows.reversed()] {
      computer = survey_of(ordered, java_by_line()).machines[0]
      expect computer.holdings is [only] and only.counted.version_label() == counted
      expect computer.is_flagged() == is_flagged
    }
  }
}

test "a machine counts once across the lines, and its inventory has what each copy needs" {
  rows = [
    ("pc1", "8u402,11.0.2,21.0.1"),
    ("pc2", "8u402,21.0.2"),
    ("pc3", "8u402,"),
    ("pc4", "8u402,11.0.2,"),
  ].flat_map(((name, copies)) => copies.split(',').map(one => row(name, "Oslo", 1, "Java", one)))
  expect screen_of(java_by_line(), rows, "\r").contains("Java 4 2 1 ")
  expect screen_of(java_by_line(), rows, "\r\r").contains("""
    Version Line Machines Behind Unreadable
    8.0.402 8 1 0 0 supported
    11.0.2 11 2 2 0 behind, needs 11.0.20
    unreadable 1 0 1 unreadable
    ─
    """)
  expect screen_of(java_by_line(), rows, "\r\r\r\r").contains("pc2 2026-03-01 supported")
  expect screen_of(java_by_line(), rows, "\r\r{down}\r\r").contains("""
    pc1 2026-03-01 behind 11.0.2, 8.0.402, 21.0.1
    pc4 2026-03-01 behind 11.0.2, 8.0.402,
    unreadable
    """)
  expect screen_of(java_by_line(), rows, "\r\r{down}\r\r\r").contains("""
    Java Java 11.0.2 11.0.20 behind
    Java Java 21.0.1 21.0.2 behind
    Java Java 8u402 8.0.381 supported
    """)
  expect screen_of(java_by_line(), rows, "\r\r{down}{down}\r\r\r").contains("""
    Java Java unreadable
    Java Java 8u402 8.0.381 supported
    """)
}

const java_caption = "Lines: 8 from 8.0.381, 11 from 11.0.20, 21 from 21.0.2"

test "each version is shown with its line, and with what it needs" {
  reported = "7u80 8u202 1.8.0_402-b06 9.0.4 11.0.2 11.0.20 17.0.10 21.0.2 22.0.1"
  rows = one_machine_each(reported.words().map(written => ("Java", written)).reversed())
  products = screen_of(java_by_line(), rows, "\r")
  expect products.contains("Machines 9 Flagged 5")
  expect products.contains("Java 9 5 0 ■■■■■■···· lines 8, 11, 21\n─")
  versions = screen_of(java_by_line(), rows, "\r\r")
  expect versions.contains("Oracle › Java\n{java_caption}\n─")
  expect versions.contains("""
    Version Line Machines Behind Unreadable
    7.0.80 1 1 0 behind, needs 8.0.381
    8.0.202 8 1 1 0 behind, needs 8.0.381
    8.0.402 8 1 0 0 supported
    9.0.4 1 1 0 behind, needs 11.0.20
    11.0.2 11 1 1 0 behind, needs 11.0.20
    11.0.20 11 1 0 0 supported
    17.0.10 1 1 0 behind, needs 21.0.2
    21.0.2 21 1 0 0 supported
    22.0.1 1 0 0 supported, newer than every line
    ─
    """)
  expect screen_of(java_by_line(), rows, "\r\r{down.repeat(6)}\r")
    .contains("Oslo 1 1 0 behind, needs 21.0.2\n─")
  expect screen_of(java_by_line(), rows, "\r\r{down.repeat(8)}\r")
    .contains("Oslo 1 0 0 supported, newer than every line\n─")
  expect screen_of(java_by_line(), rows, "\r\r{down.repeat(8)}\r\r\r")
    .contains("Java Java 22.0.1 21.0.2 supported\n─")
}

test "3.10 isn't in line 3.1" {
  known = catalog_from_csv(["PSF,Python,3.1,3.1.4", "PSF,Python,3.12,3.12.0"])
  rows = one_machine_each("3.1.5 3.12 3 3.10.2 3.13".words().map(written => ("Python", written)))
  expect screen_of(known, rows, "\r\r").contains("""
    3.0 1 1 0 behind, needs 3.1.4
    3.1.5 3.1 1 0 0 supported
    3.10.2 1 1 0 behind, needs 3.12
    3.12 3.12 1 0 0 supported
    3.13 1 0 0 supported, newer than every line
    """)
}

test "one list can have products with lines and without" {
  known = catalog_from_csv([
    "Mozilla,Firefox,,115",
    "Canonical,Ubuntu,22.04,22.04.3",
    "CANONICAL,ubuntu,24.04,24.04.1",
  ])
  rows = one_machine_each([
    ("Firefox", "100"),
    ("Firefox", "200"),
    ("Ubuntu", "22.4.5"),
    ("Ubuntu", "22.10"),
  ])
  expect screen_of(known, rows, "{down}\r").contains("Firefox 2 1 0 ■■■■■····· needs 115.0")
  firefox = screen_of(known, rows, "{down}\r\r")
  expect firefox.contains("Mozilla › Firefox\n─") and firefox.contains("""
    Version Machines Behind Unreadable
    100.0 1 1 0 behind, needs 115.0
    200.0 1 0 0 supported
    ─
    """)
  expect screen_of(known, rows, "\r")
    .contains("Unreadable\nUbuntu 2 1 0 ■■■■■····· lines 22.4, 24.4\n─")
  expect screen_of(known, rows, "\r\r").contains("""
    22.4.5 22.4 1 0 0 supported
    22.10 1 1 0 behind, needs 24.4.1
    """)
}

test "a publisher is spelled as in the lowest line of its first product" {
  known = catalog_from_csv(["ACME,MAIL,2,2.1", "Acme,Draw,,1", "acme,Mail,1,1.5"])
  rows = one_machine_each([("Mail", "2.0"), ("Draw", "1")])
  expect screen_of(known, rows, "").contains("Unreadable\nacme 2 1 0 ■■■■■·····\n─")
  expect screen_of(known, rows, "\r").contains("""
    Product Machines Behind Unreadable
    Mail 1 1 0 ■■■■■■■■■■ lines 1, 2
    Draw 1 0 0 ·········· needs 1.0
    ─
    """)
}

test "every line is above the table, even one that no machine has any more" {
  rows = [(11, "11.0.2"), (12, "8u402")].map(((month, written)) => Row {
    ..row("pc1", "Oslo", 1, "Java", written),
    date: Date.of(2026, month, 1) else panic("no such date"),
  })

  screen = screen_of(java_by_line(), rows, "\r\r")
  expect screen.contains("Machines 1 Flagged 0") and screen.contains(java_caption)
  expect screen.contains("Unreadable\n8.0.402 8 1 0 0 supported\n─")
  expect screen_of(java_by_line(), rows, each("\r\rb", "\r\r/none")).contains(java_caption)
  expect screen_of(java_by_line([("21", "21.0.2"), ("11", "11.0.20")]), rows, "\r\r")
    .contains("Unreadable\n8.0.402 1 1 0 behind, needs 11.0.20\n─")
}

test "eight long lines fit in 80 by 24" {
  lines = List.filled_by(8, at => at + 120)
  known = catalog_from_csv(lines.map(line => "Google,Chrome,{line},{line}.0.6099.109"))
  versions = (lines + [131]).map(line => "{line}.0.6099.100")
  rows = one_machine_each(versions.map(written => ("Chrome", written[..])))
  expect screen_of(known, rows, "\r")
    .replace("\n", " ")
    .contains("lines 120, 121, 122, 123, 124, 125, 126, 127 ─")

  screen = screen_of(known, rows, "\r\r")
  for line in lines {
    expect screen.contains("{line} from {line}.0.6099.109")
    expect screen.contains("\n{line}.0.6099.100 {line} 1 1 0 behind, needs {line}.0.6099.109\n")
  }

  expect screen.replace("\n", " ").contains("131.0.6099.100 1 0 0 supported, newer than every line")
  expect screen.contains("q quit") and not screen.contains("…")
}

test "the last product can be reached when the rows above it wrap" {
  names = List.filled_by(12, at => "Rather Long Product{at + 10}")
  known = catalog_from_csv(
    names.flat_map(name => List.filled_by(8, at => "Acme,{name},3.{at + 6},3.{at + 6}.1"))
  )
  rows = one_machine_each(names.map(name => (name[..], "3.9")))
  screen = screen_of(known, rows, "\r{down.repeat(11)}")
  expect screen.contains("Product21 1 1 0") and screen.contains("3.13 ┃\n─")
  expect screen_of(known, rows, "\r{down.repeat(11)}\r").contains("Acme › Rather Long Product21")
}
