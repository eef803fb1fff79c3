// Keeps each machine's latest inventory, as rows arrive in any order.
import time { Date }
import unicode

// A program exactly as a machine reported it.
pub data Program { name: Text, version: Text }

// A row with no program still says that there was an inventory on that date.
pub data Row { machine: Text, office: Text, date: Date, program: Program? }

// There's more than one office only if rows of the same date disagree.
pub data Inventory {
  machine: Text,
  date: Date,
  offices: List<Text> = [],
  programs: List<Program> = [],
}

// The keys are the `name_key`s of the machines' names.
pub type Fleet { pub readonly latest: Map<Text, Inventory> }

pub fn Fleet.new() -> Fleet { Fleet { latest: Map() } }

pub fn Fleet.record(edit self, row: Row) {
  edit inventory = @latest.get_or_insert_by(unicode.name_key(row.machine), () => started_by(row))
  inventory.update(row)
}

fn started_by(row: Row) -> Inventory { Inventory { machine: row.machine, date: row.date } }

fn Inventory.update(edit self, row: Row) {
  claim if row.date < old @date { self == old self } else { @date == row.date }

  // A program stays exactly if it was reported on the date that now counts.
  claim every program: Program {
    @programs.has(program)
      == ((@date == old @date and (old @programs).has(program))
        or (@date == row.date and row.program == program))
  }

  if row.date < @date { return }
  if row.date > @date { self = started_by(row) }
  if not @offices.has(row.office) { @offices.push(row.office) }
  if row.program is some(program) { @programs.push(program) }
}
