// Judges every machine's latest inventory against the catalog.
import unicode
import ./catalog { Catalog }
import ./fleet { Fleet, Program }
import ./install { Install, Naming }
import ./machine { Machine }

pub data Survey { machines: List<Frozen<Machine>> }

pub fn Survey.of(reported: Fleet, known: Catalog) -> Survey {
  var seen = Seen {}, machines = List<Frozen<Machine>>()
  for _, inventory in reported.latest {
    installs = inventory.programs.map(program => seen.install_of(program, known))
    office = seen.office_of(inventory.offices)
    machines.push(Frozen.of(Machine.new(inventory.machine, office, inventory.date, installs)))
  }

  Survey { machines }
}

// Thousands of machines report the same program, so each is judged once and shared.
type Seen {
  namings: Map<Text, Frozen<Naming>> = Map(),
  installs: Map<Program, Frozen<Install>> = Map(),
  office_spellings: Map<Text, Text> = Map(),
}

fn Seen.install_of(edit self, program: Program, known: Catalog) -> Frozen<Install> {
  if @installs.get(program) is some(found) { return found }
  naming = @namings.get_or_insert_by(program.name, () => Frozen.of(Naming.of(program.name, known)))
  judged = Frozen.of(Install.new(naming, program.version))
  @installs[program] = judged
  judged
}

fn Seen.office_of(edit self, reported: [Text]) -> Text {
  var offices = List<Text>()
  for office in reported {
    if office.is_empty() { continue }
    offices.push_unique(@office_spellings.get_or_insert(unicode.name_key(office), office))
  }

  if offices.is_empty() { "(no office)" } else { offices.sorted().join(" + ") }
}
