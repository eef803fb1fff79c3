// Reads the files that the command line names.
import io
import ./fleet { Fleet, Office }
import ./sheets
import ./survey { Survey }

pub data LoadError { message: Text }

pub fn read_survey(
  supported: Path,
  aliases: Path?,
  inventories: [Path],
  office_name: Text? = none,
) -> Survey {
  var known = read_file(supported, sheets.read_supported), machines = Fleet.new()
  if aliases is some(path) {
    read_file(path, contents => sheets.read_aliases(contents, edit known))
  }

  for named in inventories {
    paths = if is_folder(named) { sheets_below(named) } else { [named] }
    if paths.is_empty() {
      fail LoadError { message: "{named.display()}: it has no .csv files" }
    }

    for path in paths {
      read_file(path, contents => sheets.read_inventory(contents, edit machines))
    }
  }

  office = if office_name is some(name) { office_in(machines, name) } else { none }
  Survey.of(machines, known, office)
}

// A typo mustn't look like an office with nobody behind.
fn office_in(machines: Fleet, name: Str) -> Office {
  office = Office.named(name) else fail LoadError { message: "the office \"{name}\" is blank" }
  if not machines.has_row_from(office) {
    fail LoadError { message: "no row of the inventories has the office \"{name}\"" }
  }

  office
}

fn read_file<T: Owned>(path: Path, parse: fn([u8]) -> T fails sheets.Problem) -> T {
  contents = io.read(path)
  parse(contents) catch problem {
    place = if problem.line is some(line) { ":{line}" } else { "" }
    fail LoadError { message: "{path.display()}{place}: {problem.message}" }
  }
}

fn is_folder(path: Path) -> Bool { io.stat(path)?.kind == :folder }

fn sheets_below(folder: Path) -> List<Path> {
  var found = List<Path>()
  for name in io.list_names(folder) {
    if name.starts_with(".") { continue }
    path: Path = "{folder}/{name}"
    if is_folder(path) {
      found.append(sheets_below(path))
    } else if name.lower_ascii().ends_with(".csv") {
      found.push(path)
    }
  }

  found
}
