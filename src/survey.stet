// Judges every machine's latest inventory against the catalog.
import ./catalog { Catalog }
import ./fleet { Fleet, Inventory, Office, Program, Row, key_of }
import ./install { Install, Naming, is_too_old, numbering_for }
import ./letters
import ./machine { Machine }
import ./names { Name }

part proofs/survey

// It has the machines of `office`, or of the whole company if that's none.
pub type Survey { pub readonly machines: List<Frozen<Machine>>, pub readonly office: Office? }
  // No machine is listed twice.
  claim @machines.all_distinct(computer => key_of(computer.name))

// An office chooses among whole latest inventories, and not among rows. Otherwise a machine that
// has moved would be judged by an old inventory, and one in two offices by half of its latest.
pub fn Survey.of(reported: Fleet, known: Catalog, office: Office? = none) -> Survey {
  // Without an office, the machines are those that reported, in the fleet's order.
  claim if office is none {
    result.machines.size == reported.latest.size and every at, computer in result.machines {
      computer.name == reported.latest.entry_list()[at].value.machine
    }
  }

  // With one, a machine is listed exactly if one of its latest rows has that office.
  claim if office is some(wanted) {
    (every computer in result.machines { is_now_in(wanted, computer.name, reported.rows) })
      and every row in reported.rows {
        if row.is_latest_of(row.machine, reported.rows) and wanted.is_spelled(row.office) {
          any computer in result.machines { row.is_from(computer.name) }
        }
      }
  }

  // Either way, a machine has the whole of its latest inventory, and nothing from an older one.
  claim every computer in result.machines {
    any _, inventory in reported.latest { shows(computer.value, inventory, known) }
  }

  // It's flagged exactly if one of its latest rows, from whichever office, has a version below
  // what it needs.
  claim every computer in result.machines {
    computer.is_flagged() == reports_old_version(computer.name, reported.rows, known)
  }

  var seen = Seen { known }, machines = List<Frozen<Machine>>()
  for _, inventory in reported.latest {
    invariant machines.all_distinct(computer => key_of(computer.name))
    invariant every computer in machines { not _rest.has(key_of(computer.name)) }
    invariant every key, done in reported.latest {
      _rest.has(key) or done.is_shown_for(office) returns _
    }

    invariant every key, done in reported.latest {
      if not _rest.has(key) and done.is_shown_for(office) {
        any computer in machines { computer.name == done.machine }
      }
    }

    invariant if office is some(wanted) {
      every computer in machines { is_now_in(wanted, computer.name, reported.rows) }
    }

    prove every computer in machines { key_of(computer.name) != key_of(inventory.machine) }
    proof shown_follows_rows(inventory, reported, office)
    if inventory.is_shown_for(office) { machines.push(Frozen.of(seen.machine_of(inventory))) }
  }

  prove every computer in machines {
    computer.is_flagged() == reports_old_version(computer.name, reported.rows, known)
  } by {
    flag_follows_latest(computer.value, reported, known)
  }

  proof latest_rows_are_shown(reported, office)

  Survey { machines, office }
}

spec fn is_now_in(office: Office, name: Str, rows: [Row]) -> Bool {
  opaque
  any row in rows {
    row.is_latest_of(name, rows) and office.is_spelled(row.office)
  }
}

spec fn reports_old_version(name: Str, rows: [Row], known: Catalog) -> Bool {
  opaque
  any row in rows {
    row.is_latest_of(name, rows) and row.program is some(program) and is_old(program, known)
  }
}

spec fn is_old(program: Program, known: Catalog) -> Bool {
  opaque
  visible = letters.visible_part(program.name)
  name = Name.of(visible)
  outcome = known.resolve(name)
  numbering = numbering_for(outcome, visible)
  is_too_old(outcome, numbering.read(program.version, name.updates))
}

spec fn is_judged_from(one: Install, program: Program, known: Catalog) -> Bool {
  opaque
  one.naming.visible == letters.visible_part(program.name)
    and one.written_version == program.version
    and one.naming.is_resolved_by(known)
}

// The machine has each of the inventory's programs, and no others.
spec fn shows(computer: Machine, inventory: Inventory, known: Catalog) -> Bool {
  computer.name == inventory.machine
    and computer.date == inventory.date
    and (every program in inventory.programs {
      any holding in computer.holdings {
        any one in holding.installs { is_judged_from(one.value, program, known) }
      }
    })
    and every holding in computer.holdings {
      every one in holding.installs {
        any program in inventory.programs { is_judged_from(one.value, program, known) }
      }
    }
}

// Thousands of machines report the same program, so each is judged once and shared.
type Seen {
  known: read Catalog,
  namings: Map<Text, Frozen<Naming>> = Map(),
  installs: Map<Program, Frozen<Install>> = Map(),
  office_spellings: Map<Text, Text> = Map(),
}
  claim every visible, naming in @namings {
    naming.visible == visible and naming.is_resolved_by(@known)
  }
  claim every program, one in @installs { is_judged_from(one.value, program, @known) }

fn Seen.machine_of(edit self, inventory: Inventory) -> Machine {
  claim shows(result, inventory, @known)

  installs = inventory.programs.map(program => @install_of(program))
  Machine.new(inventory.machine, @office_of(inventory.offices), inventory.date, installs)
}

fn Seen.install_of(edit self, program: Program) -> Frozen<Install> {
  claim is_judged_from(result.value, program, @known)

  if @installs.get(program) is some(found) { return found }

  // Raw names that differ only in invisible characters all get the first one's spelling.
  visible = letters.visible_part(program.name)
  naming = @namings.get_or_insert_by(visible, () => Frozen.of(Naming.of(program.name, @known)))
  judged = Frozen.of(Install.new(naming, program.version))
  @installs[program] = judged
  judged
}

fn Seen.office_of(edit self, reported: [Text]) -> Text {
  var offices = List<Text>()
  for office in reported {
    key = letters.office_key(office)
    if not key.is_empty() {
      offices.push_unique(@office_spellings.get_or_insert(key, letters.single_spaced(office)))
    }
  }

  if offices.is_empty() { "(no office)" } else { offices.sorted().join(" + ") }
}
