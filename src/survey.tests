import time { Date }
import ./fixtures {
  catalog_of, catalog_with, java_by_line, product, row, small_catalog, survey_of, with_invisible,
}
import ./folding

fn machine_with(programs: [(Str, Str)]) -> Frozen<Machine> {
  rows = programs.map(((name, written)) => row("pc1", "Oslo", 1, name, written))
  survey_of(rows).machines[0]
}

test "a machine is flagged only below the supported version" {
  expect machine_with([("Firefox", each("114.9", "99", "115.0b9"))]).is_flagged()
  expect not machine_with([("Firefox", each("115", "v115,0,0", "115.0.1", "1000"))]).is_flagged()
}

test "several versions count once, under the oldest" {
  var programs = [("Firefox", "120"), ("火狐", "99"), ("Firefox (de)", "102"), ("Firefox", "?")]
  programs.rotate_left(each(0..4))
  computer = machine_with(programs)
  expect computer.is_flagged()
  expect computer.holdings is [only]
    and only.installs.size == 4
    and only.counted.written_version == "99"
}

test "an unreadable version is neither behind nor supported" {
  computer = machine_with([("Firefox", "120"), ("Firefox", "")])
  expect not computer.is_flagged() and computer.holdings[0].standing() is :unreadable
}

test "unassigned names are kept, and flag nothing" {
  computer = machine_with([("Reader", "1"), ("Mystery", "1"), ("Reader", "2")])
  expect not computer.is_flagged()
  expect computer.holdings.map(holding => holding.subject())
    == [:unassigned("Reader"), :unassigned("Mystery")]
}

test "offices are compared without case, and a disagreement shows" {
  rows = [("a", "Rome"), ("b", "ROME"), ("b", ""), ("c", "rome"), ("c", "Oslo"), ("d", "")].map(
    ((name, office)) => row(name, office, 1, "Firefox", "120")
  )
  offices = survey_of(rows).machines.map(computer => computer.office)
  expect offices == ["Rome", "Rome", "Oslo + Rome", "(no office)"]
}

test "an office's case is ignored in any alphabet" {
  rows = [row("a", "Москва", 1, "Firefox", "1"), row("b", "МОСКВА", 1, "Firefox", "1")]
  expect survey_of(rows).machines[1].office == "Москва"
}

test "a cell that lists a new version and an old one isn't supported" {
  expect machine_with([("Firefox", "120.0; 99.0")]).holdings[0].standing() == :unreadable
}

test "the versions that README.md's limits give aren't flagged" {
  (name, oldest, reported) = each(
    ("Firefox", "115", "115.0~b2|115.0-M1|115.0.CR1|115.0-prerelease|115.0-canary.3"),
    ("Firefox", "115", "115.0 Early Access|120.0\t99.0|120.0\r99.0|99.0 - 2022/04/05"),
    ("Server", "2019 SP2", "2019 Build 1500"),
    ("Zoom", "5.17.1 (28914)", "5.17.1.100"),
    ("OpenSSL", "1.1.1g", "1.1.1_1"),
    ("Corretto", "8u381", "8.0.2020.8|8.202.08.1"),
  )
  known = catalog_with(product("Acme", name, oldest))
  for written in reported.split('|') { expect verdict(known, name, written) == (name, false) }
}

test "the names that README.md's limits give go to the products that it says" {
  var known = catalog_of([
    product("Microsoft", "Apps for Enterprise", "1"),
    product("Sage", "Sage 50 2024", "1"),
    product("Avast", "Business", "1"),
    product("Mozilla", "Firefox", "1"),
    product("Mozilla", "Firefox ESR", "1"),
  ])
  known.add_alias("Office 365", "Microsoft", "Apps for Enterprise")
  for (raw, name) in [
    ("Sage 50 2019", "Sage 50 2024"),
    ("Sage 100 2024", "Sage 50 2024"),
    ("Office 2016", "Apps for Enterprise"),
    ("Avast Free", "Business"),
    ("Firefox 115.3.0esr", "Firefox"),
  ] {
    expect verdict(known, raw, "1").0 == name
  }
}

test "a Turkish machine that was updated isn't flagged for an old inventory in capitals" {
  rows = [row("İZMİR-1", "İZMİR", 1, "Firefox", "99"), row("İzmir-1", "İzmir", 2, "Firefox", "120")]
  expect survey_of(rows).machines.map(computer => computer.is_flagged()) == [false]
}

// Each language's own capitals. Turkish has two letters i, and Greek capitals drop their accents.
const cases: List<(Text, Text)> = [
  ("a", "A"),
  ("i", "I"),
  ("i", "İ"),
  ("ı", "I"),
  ("ş", "Ş"),
  ("ü", "Ü"),
  ("ß", "SS"),
  ("я", "Я"),
  ("ς", "Σ"),
  ("ά", "Α"),
  ("έ", "Ε"),
  ("ή", "Η"),
  ("ί", "Ι"),
  ("ό", "Ο"),
  ("ύ", "Υ"),
  ("ώ", "Ω"),
  ("ά", "Ά"),
  ("ΐ", "Ϊ"),
]

test "capitals never make a second machine, office, publisher or product" (picks: List<u8>) {
  pairs = picks.map(pick => cases[pick % cases.size])
  small = "x" + pairs.map(pair => pair.0).join("")
  capitals = "X" + pairs.map(pair => pair.1).join("")
  expect_one_name(small, capitals)
}

fn expect_one_name(first: Str, second: Str) {
  known = catalog_of([product(first, first, "1"), product(second, "Mail", "1")])
  rows = [row(first, first, 1, "Mail", "1"), row(second, second, 1, "Mail", "1")]
  machines = survey_of(rows, known).machines
  expect machines.size == 1 and machines[0].office == first
  expect machines[0].holdings[0].counted.naming.product()?.publisher == first
  expect catalog_of([product(first, first, "1"), product(first, second, "1")]) fails :blank_twice
}

test "an invisible character changes no verdict" {
  expect not machine_with([("Firefox", "1\u{200b}20.0")]).is_flagged()
  expect machine_with([("Firefox", "\u{200e}99.0")]).is_flagged()
}

test "an invisible character never makes a second machine, office, publisher or product" {
  expect_one_name("Oslo 1", each(with_invisible("Oslo 1")))
}

test "an invisible office is no office" {
  rows = [
    row("a", "Oslo", 1, "Firefox", "1"),
    row("a", each(with_invisible("")), 1, "Firefox", "1"),
  ]
  expect survey_of(rows).machines[0].office == "Oslo"
}

test "a current version isn't flagged for an Arabic or Chinese point" {
  expect not machine_with([("Acrobat Reader", each("٢٣٫٧", "23。7"))]).is_flagged()
}

fn verdict(known: Catalog, raw: Str, written: Str) -> (Text?, Bool) {
  computer = survey_of([row("pc1", "Oslo", 1, raw, written)], known).machines[0]
  (computer.holdings[0].counted.naming.product()?.name, computer.is_flagged())
}

test "a name's number is one number in Arabic digits, or with a Chinese point" {
  known = catalog_with(product("PSF", "Python 3.12", "3.12.4"))
  raw = each("Python ٣.١١.٤", "Python 3。11。4", "Python ۳.۱۳.۰")
  expect folding.reason(Naming.of(raw, known)) == "not Python 3.12 (PSF): the numbers differ"
  expect verdict(known, raw, "3.11.4") == (none, false)
  expect verdict(known, "Python ٣.١٢.١", "3.12.1") == ("Python 3.12", true)
  expect folding.reason(Naming.of("Python ٣.١٢.١", known)).ends_with(`version "٣.١٢.١" agrees`)
}

test "a number in Arabic digits chooses between two releases" {
  known = catalog_of([product("PSF", "Python 2", "2.7.18"), product("PSF", "Python 3", "3.12")])
  expect verdict(known, "Python ٢.٧.٣", "2.7.3") == ("Python 2", true)
}

test "a beta of the supported version is behind in Russian and Japanese too" {
  expect machine_with([("Firefox", each("115.0 бета 2", "115.0 ベータ版"))]).is_flagged()
}

test "a commit's hash doesn't put the supported version behind" {
  expect not machine_with([("Firefox", "115.0+3ea45f1")]).is_flagged()
}

test "an old Firefox is flagged on ARM, or with a full-width trademark sign" {
  raw = each("Mozilla Firefox (AArch64 en-US)", "Firefox（ＴＭ）")
  expect machine_with([(raw, "99")]).is_flagged()
}

test "Slovak and Lithuanian programs are judged, but AutoCAD LT isn't AutoCAD" {
  known = catalog_of([
    product("Microsoft", "Office 2021", "16.0.14332"),
    product("Autodesk", "AutoCAD", "24"),
  ])
  for (raw, written, expected) in [
    ("Microsoft Office Professional Plus 2021 - sk-sk", "16.0.1", "Office 2021"),
    ("AutoCAD - lt-LT", "20", "AutoCAD"),
    ("AutoCAD LT", "20", "unknown"),
    ("AutoCAD LT (x64)", "20", "unknown"),
    ("AutoCAD LT (x64 lt)", "20", "unknown"),
  ] {
    computer = survey_of([row("pc1", "Oslo", 1, raw, written)], known).machines[0]
    found = computer.holdings[0].counted.naming.product()?.name else "unknown"
    expect (raw, found, computer.is_flagged()) == (raw, expected, expected != "unknown")
  }
}

test "an accent keeps two machines apart, so that the later doesn't hide the earlier" {
  rows = [("rené-pc", 11, "100"), ("rene-pc", 12, "120")].map(((name, month, written)) => Row {
    ..row(name, "Oslo", 1, "Firefox", written),
    date: Date.of(2026, month, 1) else panic("no such date"),
  })

  machines = survey_of(rows).machines
  expect machines.map(computer => (computer.name, computer.is_flagged()))
    == [("rené-pc", true), ("rene-pc", false)]
}

// Each letter, and then its accented forms. Some have a stroke, which Unicode doesn't split off,
// and the last of each is typed as a letter and a mark.
const accented: List<Text> = [
  "a á à â ä ã å ą ă ặ Å a\u{30a}",
  "c ç č ć Č c\u{327}",
  "d đ ď Đ d\u{30c}",
  "e é è ě ę ė ệ É e\u{323}\u{302}",
  "g ğ ģ Ğ g\u{306}",
  "h ħ Ħ h\u{323}",
  "i í î ï ī į Í i\u{301}",
  "l ł ľ ļ Ł l\u{30c}",
  "n ñ ń ņ Ñ n\u{303}",
  "o ó ö ő ø ǿ ơ ồ Ø o\u{308}",
  "s š ş ș Ś s\u{326}",
  "t ť ț ŧ Ț t\u{326}",
  "u ü ů ű ư Ü u\u{308}",
  "z ž ź ż Ż z\u{307}",
]

fn offices_of(rows: [Row]) -> List<Text> {
  survey_of(rows).machines.map(computer => computer.office)
}

// The same name, without accents and with them.
fn plain_and_accented(picks: [(u8, u8)]) -> (Text, Text) {
  var plain = "", marked = ""
  for (letter, accent) in picks {
    forms = accented[letter % accented.size].words().list()
    plain.add(forms[0])
    marked.add(forms[1 + accent % (forms.size - 1)])
  }

  (plain, marked)
}

type Picks = List<(u8, u8)> where it.size > 0

test "Latin accents never make a second office" (picks: Picks) {
  (plain, marked) = plain_and_accented(picks)
  for (first, second) in [(plain, marked), (marked, plain.upper_ascii())] {
    rows = [("a", first), ("b", second), ("c", second), ("c", first)].map(
      ((name, office)) => row(name, office, 1, "Firefox", "120")
    )
    expect offices_of(rows) == [first, first, first]
  }
}

test "Latin accents always make a second machine or publisher" (picks: Picks) {
  (plain, marked) = plain_and_accented(picks)
  known = small_catalog([plain, marked].map(publisher => product(publisher, "Mail", "1")))
  rows = [row(marked, "Oslo", 1, "Firefox", "100"), row(plain, "Oslo", 2, "Firefox", "120")]
  expect survey_of(rows, known).machines.map(computer => computer.is_flagged()) == [true, false]
}

test "offices that differ in more than Latin accents stay apart" {
  for (first, second) in [
    ("Йошкар-Ола", "Иошкар-Ола"),
    ("Café Орёл", "Café Орел"),
    ("ガス", "カス"),
    ("पुणे", "पण"),
    ("Næstved", "Naestved"),
    ("Köln", "Koeln"),
    ("São Paulo", "Sao-Paulo"),
  ] {
    expect offices_of([row("a", first, 1, "Firefox", "1"), row("b", second, 1, "Firefox", "1")])
      == [first, second]
  }
}

test "with lines, a machine counts under its oldest copy that's behind" {
  for (copies, counted, is_flagged) in [
    ("8u402,11.0.2,21.0.1", "11.0.2", true),
    ("8u402,21.0.2", "8.0.402", false),
    ("8u402,", "unreadable", false),
    ("8u402,11.0.2,", "11.0.2", true),
    ("8u402,17,22", "17.0", true),
  ] {
    rows = copies.split(',').map(written => row("pc1", "Oslo", 1, "Java", written))
    for ordered in [rows, rows.reversed()] {
      computer = survey_of(ordered, java_by_line()).machines[0]
      expect computer.holdings is [only] and only.counted.version_label() == counted
      expect computer.is_flagged() == is_flagged
    }
  }
}

fn machines_in(typed: Str, rows: [Row]) -> List<Frozen<Machine>> {
  office = Office.named(typed) else panic("a blank office")
  survey_of(rows, small_catalog(), office).machines
}

test "an office is found by its whole name" {
  rows = [("a", "Paris"), ("b", "Paris Nord"), ("c", ""), ("d", "PARIS")].map(
    ((name, office)) => row(name, office, 1, "Firefox", "120")
  )
  expect machines_in("Paris", rows).map(computer => computer.name) == ["a", "d"]
  expect machines_in("Paris Nord", rows).map(computer => computer.name) == ["b"]
  expect machines_in(each("Par", "Nord", "ParisNord", "(no office)"), rows).is_empty()
}

test "every spelling of an office gives the same machines" (picks: Picks) {
  (plain, marked) = plain_and_accented(picks)
  rows = [("a", marked), ("b", plain + "x"), ("c", plain.upper_ascii())].map(
    ((name, office)) => row(name, office, 1, "Firefox", "100")
  )
  expect machines_in(plain, rows).map(computer => computer.name) == ["a", "c"]
  for typed in [marked, plain.upper_ascii(), " {marked}\t", "\u{200e}\u{a0}{plain}\u{3000}"] {
    expect machines_in(typed, rows) == machines_in(plain, rows)
  }
}

// All of Unicode's spaces.
const spaces = " \t\n\u{b}\u{c}\r\u{85}\u{a0}\u{1680}\u{2000}\u{2001}\u{2002}\u{2003}\u{2004}"
  + "\u{2005}\u{2006}\u{2007}\u{2008}\u{2009}\u{200a}\u{2028}\u{2029}\u{202f}\u{205f}\u{3000}"

// A run of spaces. Each may have an invisible character after it.
type Gap = List<(u8, Bool)> where it.size > 0

fn spaced(words: [Str], gap: Gap) -> Text {
  kinds = spaces.char_list()
  run = gap.map(
    ((pick, is_marked)) => "{kinds[pick % kinds.size]}{if is_marked { "\u{200e}" } else { "" }}"
  )
  words.join(run.join(""))
}

test "any run of spaces in an office is one space, and nothing else is" (gaps: [Gap; 3]) {
  words = each("Le Mans Nord", "Нижний Новгород", "上海 浦东").words().list()
  others = ["", "-", "'", "’", " - "].map(joint => words.join(joint))
  offices = [spaced(words, gaps[0]), spaced(words, gaps[1])] + others
  rows = List.filled_by(offices.size, at => row("pc{at}", offices[at], 1, "Firefox", "100"))
  expect machines_in(spaced(words, gaps[2]), rows).map(computer => computer.name) == ["pc0", "pc1"]
  shown = offices_of(rows)
  expect shown[0] == shown[1] and shown[2..] == others
}

test "another kind or number of spaces makes a second machine or publisher" {
  other = "Front{each("\u{a0}", "  ", "\u{3000}", "\t")}Desk"
  known = small_catalog(["Front Desk", other].map(publisher => product(publisher, "Mail", "1")))
  rows = [row(other, "Oslo", 1, "Firefox", "100"), row("Front Desk", "Oslo", 2, "Firefox", "120")]
  expect survey_of(rows, known).machines.map(computer => computer.is_flagged()) == [true, false]
}

test "a machine that has moved is shown only for its new office" {
  var rows = [row("pc1", "Oslo", 1, "Firefox", "99"), row("PC1", "Rome", 2, "Firefox", "120")]
  if each(false, true) { rows.reverse() }
  expect machines_in("Oslo", rows).is_empty()
  expect machines_in("Rome", rows) is [only] and not only.is_flagged()
}

test "a machine that two offices reported on one date is shown whole for both" {
  rows = [row("pc1", "Berlin", 1, "Firefox", "120"), row("pc1", "Paris", 1, "Firefox", "99")]
  machines = machines_in(each("Berlin", "Paris"), rows)
  expect machines is [only] and only.is_flagged() and only.office == "Berlin + Paris"
  expect machines == survey_of(rows).machines
}
