import ./fixtures { as_utf16, catalog_of, fleet_of, java_lines, row, small_catalog, support_of }
import ./fleet { Inventory }
import ./names { Name }

const header = "machine,office,date,name,version\n"

fn fleet_in(contents: [u8]) -> Fleet {
  var machines = Fleet.new()
  read_inventory(contents, edit machines)
  machines
}

test "an inventory is read however the office's tools wrote it" {
  text = each(
    "machine,office,date,name,version\npc1,Zürich,2026-03-02,火狐,\"3,1\"\n",
    "\u{feff}Version; Name ;User;DATE;Office;Machine\r\n3,1; 火狐 ;ann;2026-03-02;Zürich;pc1\r\n;;;;;\r\n",
    "machine\toffice\tdate\tname\tversion\n\npc1\tZürich\t2026-03-02\t火狐\t3,1",
  )
  expected = fleet_of([row("pc1", "Zürich", 2, "火狐", "3,1")]).latest
  expect fleet_in(text).latest == expected
  expect fleet_in(as_utf16(text.trim_prefix("\u{feff}"))).latest == expected
}

test "a row with no name or version is an empty inventory" {
  machines = fleet_in("{header}pc1,Oslo,2026-03-01,Firefox,1\npc1,Oslo,2026-03-02,,\n")
  expect machines.latest.values() is [only] and only.programs.is_empty()
}

test "a bad inventory is refused, with the line and the reason" {
  expect fleet_in("{header}pc1,Oslo,03/04/2026,A,1") fails Problem {
    line: 2,
    message: `"03/04/2026" isn't a date such as 2026-12-31`,
  }

  expect fleet_in("{header}\npc1,Oslo,2026-02-30,A,1") fails Problem { line: 3, .. }
  expect fleet_in("{header} ,Oslo,2026-03-01,A,1") fails Problem {
    line: 2,
    message: "the machine is blank",
  }

  expect fleet_in("{header}pc1,Oslo,2026-03-01,A,3,1") fails Problem { line: 2, .. }
  expect fleet_in("machine,office,date,name\n") fails Problem {
    message: "it has no column named version",
    ..,
  }

  expect fleet_in("") fails Problem { message: "it has no column named machine", .. }
  expect fleet_in([0x5a, 0xfc]) fails Problem { message: "it isn't in UTF-8 or UTF-16", .. }
}

test "the two lists make a catalog" {
  var known = read_supported("Publisher,Product,Oldest supported\nMozilla,Firefox,v115\n")
  read_aliases("alias,publisher,product\nFeuerfuchs,Mozilla,Firefox\n", edit known)
  expect known.resolve(Name.of("Feuerfuchs")) is :assigned(found)
    and found.product.support is :since(oldest)
    and oldest.label() == "115.0"
}

fn problem_in(supported: Str) -> Problem? {
  _ = read_supported(supported) catch problem { return problem }
  none
}

test "a bad list is refused" {
  start = "publisher,product,oldest_supported\nMozilla,Firefox,115"
  for (bad, message) in [
    ("A,B,latest", `"latest" isn't a version`),
    ("A,B,", `"" isn't a version`),
    (",B,1", "the publisher is blank"),
    ("A,,1", "the name has no letters or digits"),
    ("Mozilla,Firefox,1", "that product is already listed"),
  ] {
    // The first bad row is the one that's named.
    expect problem_in("{start}\n{bad}\nC,D,none") == Problem { line: 3, message }
  }

  var known = small_catalog()
  expect read_aliases("alias,publisher,product\nFox,Mozilla,Fierfox", edit known) fails Problem {
    line: 2,
    ..,
  }
}

test "a blank line before a header doesn't hide its semicolons" {
  expect fleet_in("\nmachine;office;date;name;version\npc1;Oslo;2026-03-01;A;1").latest.size == 1
}

test "two columns that aren't used can have one name" {
  expect fleet_in("note,note,{header}a,b,pc1,Oslo,2026-03-01,A,1").latest.size == 1
}

test "blank rows and unused columns change nothing but line numbers" {
  (separator, extra) = (each(",", ";", "\t"), each("", ",note", ",note,Note", ",,"))
  (blank, at) = (each("", "  ", ",", " , ,,,", ",,,,,,,,,", "\u{a0}"), each(0..3))
  var lines: List<Text> = ["{header.trim()}{extra}", "pc1,Oslo,2026-03-01,A,1{extra}"]
  lines.insert(at, blank)
  text = "{each("", "\u{feff}")}{lines.join("\r\n")}\r\n".replace(",", separator)
  expect fleet_in(text).latest == fleet_of([row("pc1", "Oslo", 1, "A", "1")]).latest
  expect fleet_in("{text}pc2") fails Problem { line: 4, .. }
}

test "a column that's used can't be there twice" {
  expect fleet_in("Version,{header}2,pc1,Oslo,2026-03-01,A,1") fails Problem { line: 1, .. }
}

fn product_in(known: Catalog, raw: Str) -> Product? {
  if known.resolve(Name.of(raw)) is :assigned(found) { found.product.value } else { none }
}

const list_header = "publisher,product,line,oldest_supported\n"

test "a product's lines are one product with one set of aliases, in any order and case" {
  var rows = ["ORACLE,java,21,21.0.2", "Oracle,Java, 08 ,8u381", "A,B,,1", "oracle,JAVA,11,11.0.20"]
  rows.rotate_left(each(0..4))
  if each(false, true) { rows.reverse() }
  var known = read_supported(list_header + rows.join("\n"))
  read_aliases("alias,publisher,product\nJRE,oracle,java\n", edit known)
  expect product_in(known, "JRE") == product_in(known, "Oracle Java")
  expect product_in(known, "JRE")
    == Product { publisher: "Oracle", name: "Java", support: support_of(java_lines, :java) }
}

test "the order of the rows changes no match, even where capitals do" {
  var rows = ["Acme,Draw lt LT,1,1", "Acme,DRAW LT LT,2,2"]
  if each(false, true) { rows.reverse() }
  expect product_in(read_supported(list_header + rows.join("\n")), "Draw") is not none
}

test "a product is refused if its lowest line's capitals leave its name with no words" {
  expect problem_in("{list_header}Acme,(tM),2,2\nAcme,(TM),1,1")
    == Problem { line: none, message: "the name has no letters or digits" }
  expect problem_in("{list_header}Acme,(tM),1,1\nAcme,(TM),2,2") is none
}

test "a blank line is the same as no column for lines" {
  expect read_supported("{list_header}Mozilla,Firefox,{each("", " ", "\u{200e}")},115")
    == read_supported("publisher,product,oldest_supported\nMozilla,Firefox,115")
}

// What the three files give, or else what's wrong with them.
fn outcome_of(cells: [Text]) -> (Catalog, List<Inventory>, Problem?) {
  var known = catalog_of([]), machines = Fleet.new()
  {
    known = read_supported(list_header + cells[..4].join(","))
    read_aliases("alias,publisher,product\n" + cells[4..7].join(","), edit known)
    read_inventory(header + cells[7..].join(","), edit machines)
  } catch problem {
    return (known, [], problem)
  }

  (known, machines.latest.values(), none)
}

test "any cell with only spaces and invisible characters is blank" (picks: List<u8>) {
  unseen =
    " \t\u{a0}\u{3000}\u{ad}\u{200b}\u{200c}\u{200e}\u{202a}\u{2066}\u{3164}\u{feff}".char_list()
  blank = picks.map(pick => "{unseen[pick % unseen.size]}").join("")
  cells = "Acme,Draw,1,1.2,Sketch,Acme,Draw,pc1,Oslo,2026-03-01,Sketch,1.1".split(',').list()
  for start in 0..cells.size {
    for end in start + 1..=cells.size {
      outcomes = ["", blank[..]].map(
        text => outcome_of(
          List.filled_by(cells.size, at => "{if start <= at < end { text } else { cells[at] }}")
        )
      )
      expect (cells[start..end], outcomes[1] == outcomes[0]) is (_, true)
    }
  }
}

test "two products can have the same line" {
  expect problem_in("{list_header}Oracle,Java,8,8u381\nAzul,Java,8,8u1\nAzul,Zulu,8,8") is none
}
