import ./fixtures { as_utf16, fleet_of, row, small_catalog }
import ./names { Name }

const header = "machine,office,date,name,version\n"

fn fleet_in(contents: [u8]) -> Fleet {
  var machines = Fleet.new()
  read_inventory(contents, edit machines)
  machines
}

test "an inventory is read however the office's tools wrote it" {
  text = each(
    "machine,office,date,name,version\npc1,Zürich,2026-03-02,火狐,\"3,1\"\n",
    "\u{feff}Version; Name ;User;DATE;Office;Machine\r\n3,1; 火狐 ;ann;2026-03-02;Zürich;pc1\r\n;;;;;\r\n",
    "machine\toffice\tdate\tname\tversion\n\npc1\tZürich\t2026-03-02\t火狐\t3,1",
  )
  expected = fleet_of([row("pc1", "Zürich", 2, "火狐", "3,1")]).latest
  expect fleet_in(text).latest == expected
  expect fleet_in(as_utf16(text.trim_prefix("\u{feff}"))).latest == expected
}

test "a row with no name or version is an empty inventory" {
  machines = fleet_in("{header}pc1,Oslo,2026-03-01,Firefox,1\npc1,Oslo,2026-03-02,,\n")
  expect machines.latest.values() is [only] and only.programs.is_empty()
}

test "a bad inventory is refused, with the line and the reason" {
  expect fleet_in("{header}pc1,Oslo,03/04/2026,A,1") fails Problem {
    line: 2,
    message: `"03/04/2026" isn't a date such as 2026-12-31`,
  }

  expect fleet_in("{header}\npc1,Oslo,2026-02-30,A,1") fails Problem { line: 3, .. }
  expect fleet_in("{header} ,Oslo,2026-03-01,A,1") fails Problem {
    line: 2,
    message: "the machine is blank",
  }

  expect fleet_in("{header}pc1,Oslo,2026-03-01,A,3,1") fails Problem { line: 2, .. }
  expect fleet_in("machine,office,date,name\n") fails Problem {
    message: "it has no column named version",
    ..,
  }

  expect fleet_in("") fails Problem { message: "it has no column named machine", .. }
  expect fleet_in([0x5a, 0xfc]) fails Problem { message: "it isn't in UTF-8 or UTF-16", .. }
}

test "the two lists make a catalog" {
  var known = Catalog.new()
  read_supported("Publisher,Product,Oldest supported\nMozilla,Firefox,v115\n", edit known)
  read_aliases("alias,publisher,product\nFeuerfuchs,Mozilla,Firefox\n", edit known)
  expect known.resolve(Name.of("Feuerfuchs")) is :assigned(found)
    and found.product.support is :since(oldest)
    and oldest.label() == "115.0"
}

test "a bad list is refused" {
  var known = small_catalog()
  for bad in ["A,B,latest", "A,B,", ",B,1", "A,,1", "Mozilla,Firefox,1"] {
    expect read_supported("publisher,product,oldest_supported\n{bad}", edit known) fails Problem {
      line: 2,
      ..,
    }
  }

  expect read_aliases("alias,publisher,product\nFox,Mozilla,Fierfox", edit known) fails Problem {
    line: 2,
    ..,
  }
}

test "a blank line before a header doesn't hide its semicolons" {
  expect fleet_in("\nmachine;office;date;name;version\npc1;Oslo;2026-03-01;A;1").latest.size == 1
}

test "two columns that aren't used can have one name" {
  expect fleet_in("note,note,{header}a,b,pc1,Oslo,2026-03-01,A,1").latest.size == 1
}

test "blank rows and unused columns change nothing but line numbers" {
  (separator, extra) = (each(",", ";", "\t"), each("", ",note", ",note,Note", ",,"))
  (blank, at) = (each("", "  ", ",", " , ,,,", ",,,,,,,,,", "\u{a0}"), each(0..3))
  var lines: List<Text> = ["{header.trim()}{extra}", "pc1,Oslo,2026-03-01,A,1{extra}"]
  lines.insert(at, blank)
  text = "{each("", "\u{feff}")}{lines.join("\r\n")}\r\n".replace(",", separator)
  expect fleet_in(text).latest == fleet_of([row("pc1", "Oslo", 1, "A", "1")]).latest
  expect fleet_in("{text}pc2") fails Problem { line: 4, .. }
}

test "a column that's used can't be there twice" {
  expect fleet_in("Version,{header}2,pc1,Oslo,2026-03-01,A,1") fails Problem { line: 1, .. }
}
