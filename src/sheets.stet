// Reads the three kinds of CSV file. A bad row fails the whole file, since skipping it could leave
// an older inventory to count, or a machine unflagged.
import csv
import time { Date }
import unicode
import ./catalog { Catalog }
import ./fleet { Fleet, Program, Row }
import ./letters { is_blank }
import ./listing { Listing, Product, Refusal }
import ./numbering { Numbering }
import ./support { BadSupport, Line, Support }

pub data Problem { line: Size?, message: Text }

pub fn read_supported(contents: [u8]) -> Catalog {
  var listed = Listing.new()
  each_row(contents, ["publisher", "product", "oldest_supported", "line"], cells => {
    oldest = Numbering.of(cells[1]).read(cells[2])
      else fail BadRow { message: "\"{cells[2]}\" isn't a version" }
    publisher = required(cells[0], "publisher")
    line = line_in(cells[3])
    listed.add(Product { publisher, name: cells[1], support: Support.of(line, oldest) }) catch e {
      fail match e {
        Refusal(refusal) => BadRow { message: refusal.message }
        BadSupport(bad) => BadRow { message: bad.message() }
      }
    }
  })

  // Another row's capitals can leave a name with no words, as "(TM)" does for "(tM)".
  Catalog.of(listed) catch refusal { fail Problem { line: none, message: refusal.message } }
}

fn line_in(cell: Str) -> Line? {
  if cell.is_empty() { return none }
  line = Line.read(cell)
    else fail BadRow { message: "\"{cell}\" isn't a line of numbers and dots, such as 11 or 3.12" }
  line
}

pub fn read_aliases(contents: [u8], edit known: Catalog) {
  each_row(contents, ["alias", "publisher", "product"], cells => {
    known.add_alias(cells[0], cells[1], cells[2]) catch refusal {
      fail BadRow { message: refusal.message }
    }
  })
}

pub fn read_inventory(contents: [u8], edit machines: Fleet) {
  each_row(contents, ["machine", "office", "date", "name", "version"], cells => {
    date = Date.parse(cells[2])
      else fail BadRow { message: "\"{cells[2]}\" isn't a date such as 2026-12-31" }
    is_empty = cells[3].is_empty() and cells[4].is_empty()
    program = if is_empty { none } else { Program { name: cells[3], version: cells[4] } }
    machines.record(Row { machine: required(cells[0], "machine"), office: cells[1], date, program })
  })
}

type BadRow { message: Text }

fn required(cell: Str, column: Str) -> Text {
  if cell.is_empty() { fail BadRow { message: "the {column} is blank" } }
  cell
}

// Passes `handle` the trimmed cells of each row that isn't blank, in the order of `columns`.
fn each_row(contents: [u8], columns: [Str], handle: fn([Str]) fails BadRow) {
  if contents.utf8() is some(text) { return each_row_of_text(text, columns, handle) }
  decoded = from_utf16(contents)
    else fail Problem { line: none, message: "it isn't in UTF-8 or UTF-16" }
  each_row_of_text(decoded, columns, handle)
}

fn each_row_of_text(text: Str, columns: [Str], handle: fn([Str]) fails BadRow) {
  {
    var reader = csv.reader(text, separator_of(text))
    header = if next_filled_row(edit reader) { reader.row.map(column_name) } else { [] }
    positions = columns.map(column => position_of(column, header, reader.line))
    while next_filled_row(edit reader) {
      if reader.row.size != header.size {
        fail csv.ParseError { line: reader.line, kind: :wrong_cell_count }
      }

      cells = positions.map(found => if found is some(at) { trimmed(reader.row[at]) } else { "" })
      handle(cells) catch bad { fail Problem { line: reader.line, message: bad.message } }
    }
  } catch csv.ParseError(invalid) {
    fail Problem { line: invalid.line, message: "{invalid.kind.message()}" }
  }
}

fn trimmed(cell: Str) -> Str {
  if is_blank(cell) { "" } else { unicode.trim(cell) }
}

// Only the header is looked at, since versions can have commas in them.
fn separator_of(text: Str) -> csv.Separator {
  header = text.split('\n').first_where(line => line.bytes.any(byte => byte.is_letter()))
  csv.guess_separator(header else "")
}

fn next_filled_row(edit reader: csv.Reader) -> Bool {
  while reader.next() {
    if reader.row.any(cell => not is_blank(cell)) { return true }
  }

  false
}

fn column_name(heading: Text) -> Text { heading.trim().lower_ascii().replace(" ", "_") }

// A file can leave these out, and then their cells are blank.
const optional_columns: List<Text> = ["line"]

fn position_of(column: Str, header: [Text], line: Size) -> Size? {
  if header.count(name => name == column) > 1 {
    fail Problem { line, message: "two columns are named {column}" }
  }

  found = header.find(column)
  if found is none and not optional_columns.has(column) {
    fail Problem { line: none, message: "it has no column named {column}" }
  }

  found
}

// Windows writes UTF-16 in little-endian order, with a byte-order mark.
fn from_utf16(contents: [u8]) -> Text? {
  body = try contents.strip_prefix([0xff, 0xfe])
  var units = List<u16>()
  for at in 0..body.size by 2 { units.push(try body.le16(at)) }
  Text.from_utf16(units)
}
