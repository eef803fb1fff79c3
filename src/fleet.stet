// Keeps each machine's latest inventory, as rows arrive in any order.
import time { Date }
import unicode
import ./letters

// A program exactly as a machine reported it.
pub data Program { name: Text, version: Text }

// A row with no program still says that there was an inventory on that date.
pub data Row { machine: Text, office: Text, date: Date, program: Program? }

// There's more than one office only if rows of the same date disagree.
pub data Inventory {
  machine: Text,
  date: Date,
  offices: List<Text> = [],
  programs: List<Program> = [],
}

// The one office that the analyst asked to see. `name` is as she typed it.
pub type Office { pub readonly name: Text, key: Text }

// It's none for a blank name.
pub fn Office.named(typed: Str) -> Office? {
  claim (result is none) == letters.office_key(typed).is_empty()
  claim if result is some(office) { office.key == letters.office_key(typed) }

  key = letters.office_key(typed)
  if key.is_empty() { none } else { Office { name: unicode.trim(typed), key } }
}

pub fn Office.is_spelled(self, reported: Str) -> Bool { letters.office_key(reported) == @key }

// What's typed finds just the offices that have its key, so all its spellings find the same ones.
pub proof fn only_the_key_counts(typed: Str, reported: Str) {
  claim if Office.named(typed) is some(office) {
    office.is_spelled(reported) == (letters.office_key(reported) == letters.office_key(typed))
  }
}

// With no office, the whole company is shown.
pub fn Inventory.is_shown_for(self, office: Office?) -> Bool {
  wanted = office else return true
  @offices.any(reported => wanted.is_spelled(reported))
}

// `rows` are all those that were ever recorded. Only proofs keep them. `offices` are theirs, as
// they were spelled.
pub type Fleet {
  pub readonly latest: Map<Text, Inventory>,
  offices: Set<Text> = Set(),
  pub readonly rows: ProofOnly<List<Row>> = proof_only([]),
}
  // Each machine that reported has one inventory, which is its latest.
  claim every row in @rows {
    key_of(row.machine) returns _ and @latest.has(key_of(row.machine))
  }
  claim every key, inventory in @latest {
    key_of(inventory.machine) returns _ and key_of(inventory.machine) == key
  }
  claim every _, inventory in @latest { inventory.is_latest_in(@rows) }
  claim every row in @rows { @offices.has(row.office) }
  claim every office in @offices {
    any row in @rows { row.office == office }
  }

pub fn key_of(machine: Str) -> Text { letters.name_key(machine) }

pub spec fn Row.is_from(self, machine: Str) -> Bool { key_of(@machine) == key_of(machine) }

// No row from the same machine has a later date.
pub spec fn Row.is_latest_of(self, machine: Str, rows: [Row]) -> Bool {
  @is_from(machine) and every other in rows {
    if other.is_from(machine) { other.date <= @date }
  }
}

spec fn Row.is_in(self, inventory: Inventory) -> Bool {
  @is_from(inventory.machine) and @date == inventory.date
}

// It has the machine's last date, and just the programs and offices of that date's rows.
spec fn Inventory.is_latest_in(self, rows: [Row]) -> Bool {
  (any row in rows { row.is_in(self) })
    and (every row in rows {
      if row.is_from(@machine) { row.date <= @date }
    })
    and (every row in rows {
      if row.is_in(self) { @offices.has(row.office) }
    })
    and (every row in rows {
      if row.is_in(self) and row.program is some(program) { @programs.has(program) }
    })
    and (every office in @offices {
      any row in rows { row.is_in(self) and row.office == office }
    })
    and every program in @programs {
      any row in rows { row.is_in(self) and row.program == program }
    }
}

// The same rows, in any order and however often each is repeated, give the same inventories.
pub proof fn order_of_rows_is_ignored(a: Fleet, b: Fleet, key: Text) {
  require every row in a.rows { b.rows.has(row) }
  require every row in b.rows { a.rows.has(row) }
  claim a.latest.has(key) == b.latest.has(key)
  claim if a.latest.get(key) is some(first) and b.latest.get(key) is some(second) {
    first.date == second.date
      and (every office: Text { first.offices.has(office) == second.offices.has(office) })
      and every program: Program { first.programs.has(program) == second.programs.has(program) }
  }
}

pub fn Fleet.new() -> Fleet {
  claim result.rows.is_empty()

  Fleet { latest: Map() }
}

pub fn Fleet.record(edit self, row: Row) {
  claim @rows == old @rows + [row]

  edit inventory = @latest.get_or_insert_by(key_of(row.machine), () => started_by(row))

  // Most rows repeat their machine's office, and comparing is cheaper than hashing.
  if not inventory.offices.has(row.office) { @offices.add(row.office) }
  inventory.update(row)
  @rows = proof_only(@rows + [row])
}

// Any row will do, even one of an inventory that no longer counts.
pub fn Fleet.has_row_from(self, office: Office) -> Bool {
  claim result == any row in @rows { office.is_spelled(row.office) }

  @offices.any(reported => office.is_spelled(reported))
}

fn started_by(row: Row) -> Inventory { Inventory { machine: row.machine, date: row.date } }

fn Inventory.update(edit self, row: Row) {
  claim if row.date < old @date { self == old self } else { @date == row.date }

  // A program stays exactly if it was reported on the date that now counts.
  claim every program: Program {
    @programs.has(program)
      == ((@date == old @date and (old @programs).has(program))
        or (@date == row.date and row.program == program))
  }

  if row.date < @date { return }
  if row.date > @date { self = started_by(row) }
  if not @offices.has(row.office) { @offices.push(row.office) }
  if row.program is some(program) { @programs.push(program) }
}
