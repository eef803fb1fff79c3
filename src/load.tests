import system { FakeDisk }
import ./fixtures { as_utf16 }

with Fs, Disk, FileInfo = FakeDisk.new()

// "scans" and "extra.txt" are named on the command line. The folder has a folder in its middle.
table Sheet | path: Str         | separator: Str | is_utf16: Bool {
  first     | "scans/a.csv"     | ","            | false
  nested    | "scans/b/c/d.CSV" | ";"            | true
  last      | "scans/e.csv"     | "\t"           | false
  named     | "extra.txt"       | ","            | true
}

table Title | raw: Str {
  known     | "Firefox"
  awkward   | `火狐 "A", B; C`
  blank     | ""
}

type Small = Int where 1 <= it <= 3

data Line {
  sheet: Sheet,
  computer: Small,
  day: Small,
  title: Title,
  release: Small?,
  follows_blank: Bool,
}

fn Line.version(self) -> Text { @release.map(number => "{number},5") else "" }

fn write_sheets(lines: [Line]) {
  Fs.files["supported.csv"] = copy "publisher,product,oldest_supported\nMozilla,Firefox,2\n".bytes
  for sheet in Sheet.all {
    var rows: List<List<Text>> = [["machine", "office", "date", "name", "version"]]
    for line in lines.filter(line => line.sheet == sheet) {
      if line.follows_blank { rows.push(["", " ", "", "", ""]) }
      rows.push(["pc{line.computer}", "", "2026-03-0{line.day}", line.title.raw, line.version()])
    }

    text = rows.map(cells => cells.map(cell => quoted(cell)).join(sheet.separator)).join("\r\n")
    Fs.files[sheet.path] = if sheet.is_utf16 { as_utf16(text) } else { copy text.bytes }
  }
}

fn quoted(cell: Str) -> Text { "\"{cell.replace(`"`, `""`)}\"" }

// Each machine's installs, as a name and a version.
type Installs = Map<Text, List<(Text, Text)>>

fn loaded_installs() -> Installs {
  Map.of(read_survey("supported.csv", none, ["scans", "extra.txt"]).machines, computer => {
    installs = computer.holdings.flat_map(holding => holding.installs)
    (computer.name, installs.map(one => (one.naming.raw, one.written_version)).sorted())
  })
}

fn latest_installs(lines: [Line]) -> Installs {
  var found = Map<Text, List<(Text, Text)>>()
  for line in lines {
    if lines.any(other => other.computer == line.computer and other.day > line.day) { continue }
    edit installs = found.get_or_insert("pc{line.computer}", [])
    if line.title is :blank and line.release is none { continue }
    installs.push((line.title.raw, line.version()))
    installs.sort()
  }

  found
}

test "every latest row is loaded, whichever file it's in and whatever it leaves blank" (
  lines: List<Line>,
) {
  write_sheets(lines)
  expect loaded_installs() == latest_installs(lines)
}

test "a failing disk stops the load, and never leaves a file out" {
  lines = Sheet.all.map(sheet => Line {
    sheet,
    computer: 1,
    day: 1,
    title: :known,
    release: 1,
    follows_blank: false,
  })

  write_sheets(lines)
  simulate(() => {
    found = loaded_installs() catch io.Error(_) { return }
    expect found == latest_installs(lines)
  })
}

test "a UTF-16 file that ends in half a character is refused" {
  write_sheets([])
  Fs.files["extra.txt"] =
    concat([as_utf16("machine,office,date,name,version\npc1,,2026-03-01,A,1"), "0"])
  expect loaded_installs() fails LoadError { message: "extra.txt: it isn't in UTF-8 or UTF-16" }
}
