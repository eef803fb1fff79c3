// What capitals, accents, spaces, invisible characters and other scripts' digits do to an answer.
// offices.tests has the rules that are only for offices.
import time { Date }
import ./fixtures {
  AccentPicks, catalog_of, catalog_with, in_script, machine_with, one_machine_each,
  plain_and_accented, product, row, scripts, small_catalog, survey_of, verdict, with_invisible,
}
import ./fleet { Row }
import ./folding
import ./install { Install, Naming }
import ./screens { screen_of }
import ./sheets

fn expect_one_name(first: Str, second: Str) {
  known = catalog_of([product(first, first, "1"), product(second, "Mail", "1")])
  rows = [row(first, first, 1, "Mail", "1"), row(second, second, 1, "Mail", "1")]
  machines = survey_of(rows, known).machines
  expect machines.size == 1 and machines[0].office == first
  expect machines[0].holdings[0].counted.naming.product()?.publisher == first
  expect catalog_of([product(first, first, "1"), product(first, second, "1")]) fails :blank_twice
}

// Each language's own capitals. Turkish has two letters i, and Greek capitals drop their accents.
const cases: List<(Text, Text)> = [
  ("a", "A"),
  ("i", "I"),
  ("i", "İ"),
  ("ı", "I"),
  ("ş", "Ş"),
  ("ü", "Ü"),
  ("ß", "SS"),
  ("я", "Я"),
  ("ς", "Σ"),
  ("ά", "Α"),
  ("έ", "Ε"),
  ("ή", "Η"),
  ("ί", "Ι"),
  ("ό", "Ο"),
  ("ύ", "Υ"),
  ("ώ", "Ω"),
  ("ά", "Ά"),
  ("ΐ", "Ϊ"),
]

test "capitals never make a second machine, office, publisher or product" (picks: List<u8>) {
  pairs = picks.map(pick => cases[pick % cases.size])
  small = "x" + pairs.map(pair => pair.0).join("")
  capitals = "X" + pairs.map(pair => pair.1).join("")
  expect_one_name(small, capitals)
}

test "a Turkish machine that was updated isn't flagged for an old inventory in capitals" {
  rows = [row("İZMİR-1", "İZMİR", 1, "Firefox", "99"), row("İzmir-1", "İzmir", 2, "Firefox", "120")]
  expect survey_of(rows).machines.map(computer => computer.is_flagged()) == [false]
}

test "an accent keeps two machines apart, so that the later doesn't hide the earlier" {
  rows = [("rené-pc", 11, "100"), ("rene-pc", 12, "120")].map(((name, month, written)) => Row {
    ..row(name, "Oslo", 1, "Firefox", written),
    date: Date.of(2026, month, 1) else panic("no such date"),
  })

  machines = survey_of(rows).machines
  expect machines.map(computer => (computer.name, computer.is_flagged()))
    == [("rené-pc", true), ("rene-pc", false)]
}

test "Latin accents always make a second machine or publisher" (picks: AccentPicks) {
  (plain, marked) = plain_and_accented(picks)
  known = small_catalog([plain, marked].map(publisher => product(publisher, "Mail", "1")))
  rows = [row(marked, "Oslo", 1, "Firefox", "100"), row(plain, "Oslo", 2, "Firefox", "120")]
  expect survey_of(rows, known).machines.map(computer => computer.is_flagged()) == [true, false]
}

test "another kind or number of spaces makes a second machine or publisher" {
  other = "Front{each("\u{a0}", "  ", "\u{3000}", "\t")}Desk"
  known = small_catalog(["Front Desk", other].map(publisher => product(publisher, "Mail", "1")))
  rows = [row(other, "Oslo", 1, "Firefox", "100"), row("Front Desk", "Oslo", 2, "Firefox", "120")]
  expect survey_of(rows, known).machines.map(computer => computer.is_flagged()) == [true, false]
}

test "an invisible character never makes a second machine, office, publisher or product" {
  expect_one_name("Oslo 1", each(with_invisible("Oslo 1")))
}

test "an invisible character changes no verdict" {
  expect not machine_with([("Firefox", "1\u{200b}20.0")]).is_flagged()
  expect machine_with([("Firefox", "\u{200e}99.0")]).is_flagged()
}

test "an invisible character doesn't make a second unassigned name" {
  names = ["Zoom", "Zoom\u{200e}", "Fire\u{200b}fox Nightly"]
  rows = one_machine_each(names.map(name => (name, "1")))
  known = catalog_with(product("Mozilla", "Firefox", "115"))
  screen = screen_of(known, rows, "u")
  expect screen.contains("Unassigned names 2") and screen.contains("Reason\nZoom 2 ")
  found = screen_of(known, rows, "u/firefox")
  expect found.contains("Reason\nFirefox Nightly 1 ") and not found.contains("Zoom")
}

test "a current version isn't flagged for an Arabic or Chinese point" {
  expect not machine_with([("Acrobat Reader", each("٢٣٫٧", "23。7"))]).is_flagged()
}

test "a name's number is one number in Arabic digits, or with a Chinese point" {
  known = catalog_with(product("PSF", "Python 3.12", "3.12.4"))
  raw = each("Python ٣.١١.٤", "Python 3。11。4", "Python ۳.۱۳.۰")
  expect folding.reason(Naming.of(raw, known)) == "not Python 3.12 (PSF): the numbers differ"
  expect verdict(known, raw, "3.11.4") == (none, false)
  expect verdict(known, "Python ٣.١٢.١", "3.12.1") == ("Python 3.12", true)
  expect folding.reason(Naming.of("Python ٣.١٢.١", known)).ends_with(`version "٣.١٢.١" agrees`)
}

test "a number in Arabic digits chooses between two releases" {
  known = catalog_of([product("PSF", "Python 2", "2.7.18"), product("PSF", "Python 3", "3.12")])
  expect verdict(known, "Python ٢.٧.٣", "2.7.3") == ("Python 2", true)
}

// Each product's row, alias and report has its numbers in the script that's picked for it.
fn verdicts_in(picked: [Text]) -> List<Text> {
  var known = sheets.read_supported("""
    publisher,product,line,oldest_supported
    PSF,{in_script("Python 2.7", picked[0])},,2.7.18
    PSF,{in_script("Python 3.12", picked[0])},2,2.6
    PSF,{in_script("Python 3.12", picked[1])},3,3.12.4
    Igor Pavlov,{in_script("7-Zip 23", picked[0])},,23
    Studio 54,{in_script("Mixer 2", picked[0])},,2.9
    Oracle,Java,,8u381
    """)
  known.add_alias(
    in_script("Python 2023.10", picked[2]),
    "PSF",
    in_script("Python 3.12", picked[3]),
  )
  known.add_alias(in_script("Archiveur 7-Zip", picked[2]), "Igor Pavlov", "7-Zip 23")
  [
    "Python 2.7.3",
    "Python 3.12.1 (32/64-bit)",
    "Python 3.2.7",
    "Python 2023.10.2",
    "Archiveur 7-Zip",
    "Archiveur 7-Zip 7",
    "Igor Pavlov 7-Zip",
    "Studio 54 Mixer",
    "Studio 54 Mixer 3.2",
    "Java 2 Update 1",
  ].map(raw => {
    naming = Frozen.of(Naming.of(in_script(raw, picked[4]), known))
    found = Install.new(naming, in_script("2.0.10", picked[5]))
    "{raw}: {found.version_label()} {found.standing.name} {found.needed()?.label() else ""}"
  })
}

test "no script changes a verdict, wherever a program's number is written" (picks: [u8; 6]) {
  expect verdicts_in(picks.map(pick => scripts[pick % scripts.size]))
    == verdicts_in(List.filled(6, "0123456789."))
}
