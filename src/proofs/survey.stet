// Why a machine's flag, and whether an office shows it, follow from the rows that were loaded.
part of survey

proof fn flag_follows_programs(computer: Machine, inventory: Inventory, known: Catalog) {
  require shows(computer, inventory, known)
  claim computer.is_flagged() == any program in inventory.programs { is_old(program, known) }

  prove every one: Install {
    every program in inventory.programs {
      if is_judged_from(one, program, known) { (one.standing is :behind) == is_old(program, known) }
    }
  }
}

proof fn flag_follows_rows(computer: Machine, reported: Fleet, at: Int, known: Catalog) {
  require 0 <= at < reported.latest.size
  require shows(computer, reported.latest.entry_list()[at].value, known)
  claim computer.is_flagged() == reports_old_version(computer.name, reported.rows, known)

  inventory = reported.latest.entry_list()[at].value
  flag_follows_programs(computer, inventory, known)

  // The latest rows are those of the inventory's date.
  prove every row in reported.rows {
    row.is_latest_of(computer.name, reported.rows)
      == (row.is_from(inventory.machine) and row.date == inventory.date)
  }

  // So each of its programs comes from one of them.
  prove every program in inventory.programs {
    any row in reported.rows {
      row.is_latest_of(computer.name, reported.rows)
        and row.program is some(own)
        and identical(own, program)
    }
  }
}

proof fn flag_follows_latest(computer: Machine, reported: Fleet, known: Catalog) {
  require any _, inventory in reported.latest { shows(computer, inventory, known) }
  claim computer.is_flagged() == reports_old_version(computer.name, reported.rows, known)

  prove every at in 0..reported.latest.size {
    if shows(computer, reported.latest.entry_list()[at].value, known) {
      computer.is_flagged() == reports_old_version(computer.name, reported.rows, known)
    }
  } by {
    flag_follows_rows(computer, reported, at, known)
  }
}

proof fn latest_rows_are_shown(reported: Fleet, office: Office?) {
  claim if office is some(wanted) {
    every row in reported.rows {
      if row.is_latest_of(row.machine, reported.rows) and wanted.is_spelled(row.office) {
        reported.latest.get(key_of(row.machine)) is some(inventory)
          and inventory.is_shown_for(office)
      }
    }
  }

  prove every row in reported.rows {
    if row.is_latest_of(row.machine, reported.rows) {
      reported.latest.get(key_of(row.machine)) is some(inventory)
        and inventory.offices.has(row.office)
    }
  }
}

proof fn shown_follows_rows(inventory: Inventory, reported: Fleet, office: Office?) {
  require any _, own in reported.latest { identical(own, inventory) }
  claim if office is some(wanted) and inventory.is_shown_for(office) {
    is_now_in(wanted, inventory.machine, reported.rows)
  }
}
