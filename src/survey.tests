import time { Date }
import ./fixtures {
  AccentPicks, catalog_of, catalog_with, java_by_line, machine_with, plain_and_accented, product,
  row, small_catalog, survey_of, verdict, with_invisible,
}
import ./folding

test "a machine is flagged only below the supported version" {
  expect machine_with([("Firefox", each("114.9", "99", "115.0b9"))]).is_flagged()
  expect not machine_with([("Firefox", each("115", "v115,0,0", "115.0.1", "1000"))]).is_flagged()
}

test "several versions count once, under the oldest" {
  var programs = [("Firefox", "120"), ("火狐", "99"), ("Firefox (de)", "102"), ("Firefox", "?")]
  programs.rotate_left(each(0..4))
  computer = machine_with(programs)
  expect computer.is_flagged()
  expect computer.holdings is [only]
    and only.installs.size == 4
    and only.counted.written_version == "99"
}

test "an unreadable version is neither behind nor supported" {
  computer = machine_with([("Firefox", "120"), ("Firefox", "")])
  expect not computer.is_flagged() and computer.holdings[0].standing() is :unreadable
}

test "unassigned names are kept, and flag nothing" {
  computer = machine_with([("Reader", "1"), ("Mystery", "1"), ("Reader", "2")])
  expect not computer.is_flagged()
  expect computer.holdings.map(holding => holding.subject())
    == [:unassigned("Reader"), :unassigned("Mystery")]
}

test "a cell that lists a new version and an old one isn't supported" {
  expect machine_with([("Firefox", "120.0; 99.0")]).holdings[0].standing() == :unreadable
}

test "the versions that README.md's limits give aren't flagged" {
  (name, oldest, reported) = each(
    ("Firefox", "115", "115.0~b2|115.0-M1|115.0.CR1|115.0-prerelease|115.0-canary.3"),
    ("Firefox", "115", "115.0 Early Access|120.0\t99.0|120.0\r99.0|99.0 - 2022/04/05"),
    ("Server", "2019 SP2", "2019 Build 1500"),
    ("Zoom", "5.17.1 (28914)", "5.17.1.100"),
    ("OpenSSL", "1.1.1g", "1.1.1_1"),
    ("Corretto", "8u381", "8.0.2020.8|8.202.08.1"),
  )
  known = catalog_with(product("Acme", name, oldest))
  for written in reported.split('|') { expect verdict(known, name, written) == (name, false) }
}

test "the names that README.md's limits give go to the products that it says" {
  var known = catalog_of([
    product("Microsoft", "Apps for Enterprise", "1"),
    product("Sage", "Sage 50 2024", "1"),
    product("Avast", "Business", "1"),
    product("Mozilla", "Firefox", "1"),
    product("Mozilla", "Firefox ESR", "1"),
  ])
  known.add_alias("Office 365", "Microsoft", "Apps for Enterprise")
  for (raw, name) in [
    ("Sage 50 2019", "Sage 50 2024"),
    ("Sage 100 2024", "Sage 50 2024"),
    ("Office 2016", "Apps for Enterprise"),
    ("Avast Free", "Business"),
    ("Firefox 115.3.0esr", "Firefox"),
  ] {
    expect verdict(known, raw, "1").0 == name
  }
}

test "a Turkish machine that was updated isn't flagged for an old inventory in capitals" {
  rows = [row("İZMİR-1", "İZMİR", 1, "Firefox", "99"), row("İzmir-1", "İzmir", 2, "Firefox", "120")]
  expect survey_of(rows).machines.map(computer => computer.is_flagged()) == [false]
}

// Each language's own capitals. Turkish has two letters i, and Greek capitals drop their accents.
const cases: List<(Text, Text)> = [
  ("a", "A"),
  ("i", "I"),
  ("i", "İ"),
  ("ı", "I"),
  ("ş", "Ş"),
  ("ü", "Ü"),
  ("ß", "SS"),
  ("я", "Я"),
  ("ς", "Σ"),
  ("ά", "Α"),
  ("έ", "Ε"),
  ("ή", "Η"),
  ("ί", "Ι"),
  ("ό", "Ο"),
  ("ύ", "Υ"),
  ("ώ", "Ω"),
  ("ά", "Ά"),
  ("ΐ", "Ϊ"),
]

test "capitals never make a second machine, office, publisher or product" (picks: List<u8>) {
  pairs = picks.map(pick => cases[pick % cases.size])
  small = "x" + pairs.map(pair => pair.0).join("")
  capitals = "X" + pairs.map(pair => pair.1).join("")
  expect_one_name(small, capitals)
}

fn expect_one_name(first: Str, second: Str) {
  known = catalog_of([product(first, first, "1"), product(second, "Mail", "1")])
  rows = [row(first, first, 1, "Mail", "1"), row(second, second, 1, "Mail", "1")]
  machines = survey_of(rows, known).machines
  expect machines.size == 1 and machines[0].office == first
  expect machines[0].holdings[0].counted.naming.product()?.publisher == first
  expect catalog_of([product(first, first, "1"), product(first, second, "1")]) fails :blank_twice
}

test "an invisible character changes no verdict" {
  expect not machine_with([("Firefox", "1\u{200b}20.0")]).is_flagged()
  expect machine_with([("Firefox", "\u{200e}99.0")]).is_flagged()
}

test "an invisible character never makes a second machine, office, publisher or product" {
  expect_one_name("Oslo 1", each(with_invisible("Oslo 1")))
}

test "a current version isn't flagged for an Arabic or Chinese point" {
  expect not machine_with([("Acrobat Reader", each("٢٣٫٧", "23。7"))]).is_flagged()
}

test "a name's number is one number in Arabic digits, or with a Chinese point" {
  known = catalog_with(product("PSF", "Python 3.12", "3.12.4"))
  raw = each("Python ٣.١١.٤", "Python 3。11。4", "Python ۳.۱۳.۰")
  expect folding.reason(Naming.of(raw, known)) == "not Python 3.12 (PSF): the numbers differ"
  expect verdict(known, raw, "3.11.4") == (none, false)
  expect verdict(known, "Python ٣.١٢.١", "3.12.1") == ("Python 3.12", true)
  expect folding.reason(Naming.of("Python ٣.١٢.١", known)).ends_with(`version "٣.١٢.١" agrees`)
}

test "a number in Arabic digits chooses between two releases" {
  known = catalog_of([product("PSF", "Python 2", "2.7.18"), product("PSF", "Python 3", "3.12")])
  expect verdict(known, "Python ٢.٧.٣", "2.7.3") == ("Python 2", true)
}

test "a beta of the supported version is behind in Russian and Japanese too" {
  expect machine_with([("Firefox", each("115.0 бета 2", "115.0 ベータ版"))]).is_flagged()
}

test "a commit's hash doesn't put the supported version behind" {
  expect not machine_with([("Firefox", "115.0+3ea45f1")]).is_flagged()
}

test "an old Firefox is flagged on ARM, or with a full-width trademark sign" {
  raw = each("Mozilla Firefox (AArch64 en-US)", "Firefox（ＴＭ）")
  expect machine_with([(raw, "99")]).is_flagged()
}

test "Slovak and Lithuanian programs are judged, but AutoCAD LT isn't AutoCAD" {
  known = catalog_of([
    product("Microsoft", "Office 2021", "16.0.14332"),
    product("Autodesk", "AutoCAD", "24"),
  ])
  for (raw, written, expected) in [
    ("Microsoft Office Professional Plus 2021 - sk-sk", "16.0.1", "Office 2021"),
    ("AutoCAD - lt-LT", "20", "AutoCAD"),
    ("AutoCAD LT", "20", "unknown"),
    ("AutoCAD LT (x64)", "20", "unknown"),
    ("AutoCAD LT (x64 lt)", "20", "unknown"),
  ] {
    computer = survey_of([row("pc1", "Oslo", 1, raw, written)], known).machines[0]
    found = computer.holdings[0].counted.naming.product()?.name else "unknown"
    expect (raw, found, computer.is_flagged()) == (raw, expected, expected != "unknown")
  }
}

test "an accent keeps two machines apart, so that the later doesn't hide the earlier" {
  rows = [("rené-pc", 11, "100"), ("rene-pc", 12, "120")].map(((name, month, written)) => Row {
    ..row(name, "Oslo", 1, "Firefox", written),
    date: Date.of(2026, month, 1) else panic("no such date"),
  })

  machines = survey_of(rows).machines
  expect machines.map(computer => (computer.name, computer.is_flagged()))
    == [("rené-pc", true), ("rene-pc", false)]
}

test "Latin accents always make a second machine or publisher" (picks: AccentPicks) {
  (plain, marked) = plain_and_accented(picks)
  known = small_catalog([plain, marked].map(publisher => product(publisher, "Mail", "1")))
  rows = [row(marked, "Oslo", 1, "Firefox", "100"), row(plain, "Oslo", 2, "Firefox", "120")]
  expect survey_of(rows, known).machines.map(computer => computer.is_flagged()) == [true, false]
}

test "with lines, a machine counts under its oldest copy that's behind" {
  for (copies, counted, is_flagged) in [
    ("8u402,11.0.2,21.0.1", "11.0.2", true),
    ("8u402,21.0.2", "8.0.402", false),
    ("8u402,", "unreadable", false),
    ("8u402,11.0.2,", "11.0.2", true),
    ("8u402,17,22", "17.0", true),
  ] {
    rows = copies.split(',').map(written => row("pc1", "Oslo", 1, "Java", written))
    for ordered in [rows, rows.reversed()] {
      computer = survey_of(ordered, java_by_line()).machines[0]
      expect computer.holdings is [only] and only.counted.version_label() == counted
      expect computer.is_flagged() == is_flagged
    }
  }
}

test "another kind or number of spaces makes a second machine or publisher" {
  other = "Front{each("\u{a0}", "  ", "\u{3000}", "\t")}Desk"
  known = small_catalog(["Front Desk", other].map(publisher => product(publisher, "Mail", "1")))
  rows = [row(other, "Oslo", 1, "Firefox", "100"), row("Front Desk", "Oslo", 2, "Firefox", "120")]
  expect survey_of(rows, known).machines.map(computer => computer.is_flagged()) == [true, false]
}
