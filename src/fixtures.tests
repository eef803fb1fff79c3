// What the tests of several modules share.
import time { Date }
import ./catalog { Catalog }
import ./fleet { Fleet, Office, Program, Row }
import ./listing { Listing, Product }
import ./machine { Machine }
import ./names { Name }
import ./numbering { Numbering }
import ./sheets
import ./support { Line, Support }
import ./survey { Survey }
import ./version { Version }

pub fn version_of(written: Str, numbering: Numbering) -> Version {
  numbering.read(written) else panic("not a version")
}

// What isn't in one of Java's styles has to be read alike for every product.
pub fn read_alike(text: Str) -> Version? {
  found = Numbering.plain.read(text)
  expect (text, Numbering.java.read(text)) == (text, found)
  found
}

pub fn version_alike(text: Str) -> Version { read_alike(text) else panic("{text} can't be read") }

// A row of the supported list.
pub fn product(publisher: Str, name: Str, oldest: Str, line: Str = "") -> Product {
  support = Support.of(Line.read(line), version_of(oldest, Numbering.of(name)))
  Product { publisher, name, support }
}

pub fn catalog_of(rows: [Product]) -> Catalog {
  var listed = Listing.new()
  for next in rows { listed.add(next) }
  Catalog.of(listed)
}

pub fn catalog_from_csv(list: [Text]) -> Catalog {
  sheets.read_supported("publisher,product,line,oldest_supported\n{list.join("\n")}")
}

// Each row is a line, which may be blank, and its oldest supported version.
pub fn support_of(rows: [(Str, Str)], numbering: Numbering) -> Support {
  each_alone =
    rows.map(((line, oldest)) => Support.of(Line.read(line), version_of(oldest, numbering)))
  var all = copy each_alone[0]
  for later in each_alone[1..] { all = all.merged(later) }
  all
}

pub const java_lines: List<(Str, Str)> = [("21", "21.0.2"), ("8", "8u381"), ("11", "11.0.20")]

pub fn java_rows(lines: [(Str, Str)]) -> List<Product> {
  lines.map(((line, oldest)) => product("Oracle", "Java", oldest, line))
}

pub fn java_by_line(lines: [(Str, Str)] = java_lines) -> Catalog {
  var known = catalog_of(java_rows(lines))
  known.add_alias("JRE", "Oracle", "Java")
  known
}

pub fn java_catalog() -> Catalog { catalog_with(product("Oracle", "Java", "8u381")) }

// These are the releases of Java that are also written like 1.8.0_202.
pub type JavaMajor = Int where 5 <= it <= 8

// "Reader" could be either of two products.
pub fn small_catalog(more_rows: [Product] = []) -> Catalog {
  rows: List<Product> = [
    product("Mozilla", "Firefox", "115"),
    product("MOZILLA", "Thunderbird", "102"),
    product("Adobe", "Acrobat Reader", "23.6"),
    product("Foxit", "PDF Reader", "12"),
  ]
  var known = catalog_of(rows + more_rows)
  known.add_alias("火狐", "Mozilla", "Firefox")
  known.add_alias("Reader", "Adobe", "Acrobat Reader")
  known.add_alias("Reader", "foxit", "pdf reader")
  known
}

pub fn catalog_with(listed: Product, aliases: [Str] = []) -> Catalog {
  var known = catalog_of([listed])
  for alias in aliases { known.add_alias(alias, listed.publisher, listed.name) }
  known
}

// The date is that day of March 2026.
pub fn row(machine: Str, office: Str, day: Int, name: Str, written_version: Str) -> Row {
  date = Date.of(2026, 3, day) else panic("not a day of March")
  Row { machine, office, date, program: Program { name, version: written_version } }
}

// Each report is a name and a version, from a machine of its own.
pub fn one_machine_each(reports: [(Str, Str)]) -> List<Row> {
  List.filled_by(reports.size, at => row("pc{at}", "Oslo", 1, reports[at].0, reports[at].1))
}

pub fn fleet_of(rows: [Row]) -> Fleet {
  var machines = Fleet.new()
  for next in rows { machines.record(next) }
  machines
}

pub fn survey_of(rows: [Row], known: Catalog = small_catalog(), office: Office? = none) -> Survey {
  Survey.of(fleet_of(rows), known, office)
}

pub fn machine_with(programs: [(Str, Str)]) -> Frozen<Machine> {
  rows = programs.map(((name, written)) => row("pc1", "Oslo", 1, name, written))
  survey_of(rows).machines[0]
}

// The product that one report is given to, and whether its machine is flagged.
pub fn verdict(known: Catalog, raw: Str, written: Str) -> (Text?, Bool) {
  computer = survey_of([row("pc1", "Oslo", 1, raw, written)], known).machines[0]
  (computer.holdings[0].counted.naming.product()?.name, computer.is_flagged())
}

pub fn core_key(raw: Str) -> Text { Name.of(raw).key }

pub fn noise_in(raw: Str) -> Text {
  Name.of(raw).noise.map(piece => "{piece.kind.name}={piece.written}").join(" ")
}

pub const offices_supported = """
  publisher,product,line,oldest_supported
  Mozilla,Firefox,,115
  Oracle,Java,8,8u381
  Oracle,Java,11,11.0.20
  """

pub const offices_inventory = """
  machine,office,date,name,version
  pc1,Łódź,2026-12-01,Firefox,100
  pc1,Łódź,2026-12-01,Java,8u402
  pc2,LODZ,2026-12-03,Firefox (x64 pl),128
  pc2,LODZ,2026-12-03,Płatnik,10.2
  pc3,Paris,2026-11-20,Java,11.0.2
  pc3,Paris,2026-11-20,Firefox (x64 fr),128
  pc4,Paris Nord,2026-12-09,Firefox,
  pc4,Paris Nord,2026-12-09,Ciel,3.0
  pc5,Oslo,2026-12-05,,

  """

// As Windows writes it. Each character has to fit in 16 bits.
pub fn as_utf16(text: Str) -> List<u8> {
  var wide: List<u8> = [0xff, 0xfe]
  for char in text.chars { wide.put_le16(u16(Int(char))) }
  wide
}

// Each letter, and then its accented forms. Some have a stroke, which Unicode doesn't split off,
// and the last of each is typed as a letter and a mark.
const accented: List<Text> = [
  "a á à â ä ã å ą ă ặ Å a\u{30a}",
  "c ç č ć Č c\u{327}",
  "d đ ď Đ d\u{30c}",
  "e é è ě ę ė ệ É e\u{323}\u{302}",
  "g ğ ģ Ğ g\u{306}",
  "h ħ Ħ h\u{323}",
  "i í î ï ī į Í i\u{301}",
  "l ł ľ ļ Ł l\u{30c}",
  "n ñ ń ņ Ñ n\u{303}",
  "o ó ö ő ø ǿ ơ ồ Ø o\u{308}",
  "s š ş ș Ś s\u{326}",
  "t ť ț ŧ Ț t\u{326}",
  "u ü ů ű ư Ü u\u{308}",
  "z ž ź ż Ż z\u{307}",
]

pub type AccentPicks = List<(u8, u8)> where it.size > 0

// The same name, without accents and with them.
pub fn plain_and_accented(picks: [(u8, u8)]) -> (Text, Text) {
  var plain = "", marked = ""
  for (letter, accent) in picks {
    forms = accented[letter % accented.size].words().list()
    plain.add(forms[0])
    marked.add(forms[1 + accent % (forms.size - 1)])
  }

  (plain, marked)
}

const invisible: List<Text> = [
  "\u{ad}",
  "\u{200b}",
  "\u{200c}",
  "\u{200e}",
  "\u{200f}",
  "\u{202a}",
  "\u{2066}",
  "\u{feff}",
]

// Every way to add one invisible character to an ASCII text: at any place in it, or beyond a space
// at either end.
pub fn with_invisible(text: Str) -> List<Text> {
  padded = " {text} "
  var spellings = List<Text>()
  for at in 0..=padded.size {
    for mark in invisible { spellings.push("{padded[..at]}{mark}{padded[at..]}".trim()) }
  }

  spellings
}

// The choice that a generated number stands for.
pub fn one_of(choices: [Text], pick: u8) -> Text { choices[pick % choices.size] }

// Each has its ten digits, and then its point.
pub const scripts: List<Text> = [
  "٠١٢٣٤٥٦٧٨٩٫", "۰۱۲۳۴۵۶۷۸۹٫", "０１２３４５６７８９．", "0123456789。", "0123456789｡",
  "٠١٢٣٤٥٦٧٨٩.", "०१२३४५६७८९.", "০১২৩৪৫৬৭৮৯.", "๐๑๒๓๔๕๖๗๘๙.", "၀၁၂၃၄၅၆၇၈၉.", "௦௧௨௩௪௫௬௭௮௯.",
  "0123456789.",
]

pub fn in_script(text: Str, script: Str) -> Text {
  var written: Text = text
  for at, char in script.char_list() { written = written.replace("0123456789."[at..=at], "{char}") }
  written
}

pub const architecture_suffixes: List<Text> = [
  "", " x64", " (x86)", " x86_64", " x86-64", " amd64", " arm64", " aarch64", " i386", " i686",
  " win32", " (64-bit)", " 32 bits", "-64bit", " 64 ビット", " (64位)", " 64비트", " 64 бит",
  " (32/64-bit)", " (64 位元)", " (64-bitowa)", " (64-разрядная)",
]
