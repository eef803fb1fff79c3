// Where the analyst is in the tree. This module knows nothing about the screen.
import time { Date }
import ./fleet { Office }
import ./folding { Folded }
import ./group { Group, Tally }
import ./page { Page }
import ./survey { Survey }

// What's true of the whole company, or of `office`, whichever page is open. `dates` are those of
// the earliest and the latest inventories that count.
pub data Summary {
  office: Office?,
  tally: Tally,
  dates: (Date, Date)?,
  unassigned: Frozen<List<Folded>>,
}

fn date_range(surveyed: Survey) -> (Date, Date)? {
  dates = surveyed.machines.map(computer => computer.date)
  (try dates.min(), try dates.max())
}

// `above` holds the pages that led to the current one, from the top down.
pub type Browser {
  pub readonly summary: Summary,
  pub readonly current: Page,
  pub readonly above: List<Page> = [],
  pub readonly is_behind_only: Bool = false,
  pub is_typing: Bool = false,
}

pub fn Browser.new(surveyed: Survey) -> Browser {
  claim result.summary.tally == Group.company(surveyed).tally

  // Each unassigned name on any machine is in the list of them.
  claim every computer in surveyed.machines {
    every holding in computer.holdings {
      every one in holding.installs {
        one.naming.outcome is :assigned(_)
          or any folded in result.summary.unassigned.value { folded.naming.raw == one.naming.raw }
      }
    }
  }

  // No assigned name is.
  claim every folded in result.summary.unassigned.value {
    folded.naming.outcome is not :assigned(_)
  }

  company = Group.company(surveyed)
  unassigned =
    folding.names_in(company.members.filter(member => member.holding().standing() is :unassigned))
  summary = Summary {
    office: surveyed.office,
    tally: company.tally,
    dates: date_range(surveyed),
    unassigned: Frozen.of(unassigned),
  }

  Browser { summary, current: Page.below(company) }
}

pub fn Browser.select(edit self, row: Size) { @current.selected = row }

pub fn Browser.descend(edit self) {
  child = @current.selected_group() else return
  if child.level is :machine {
    @open(Page.of_machine(child.members[0].machine.value))
  } else {
    @open(Page.below(child.value))
  }
}

pub fn Browser.open_names(edit self) {
  child = @current.selected_group() else return
  @open(Page.of_names("Raw names in {child.label}", folding.names_in(child.members)))
}

pub fn Browser.open_unassigned(edit self) {
  while not @above.is_empty() { @go_back() }
  @open(Page.of_names("Unassigned names", @summary.unassigned.value))
}

fn Browser.open(edit self, take next: Page) {
  next.filter("", @is_behind_only)
  @above.push(replace(edit @current, next))
}

pub fn Browser.go_back(edit self) {
  @current = @above.pop() else return
  @find(@current.query)
}

// Narrows the current page to the rows that mention `query`.
pub fn Browser.find(edit self, query: Str) { @current.filter(query, @is_behind_only) }

pub fn Browser.toggle_behind_only(edit self) {
  @is_behind_only = not @is_behind_only
  @find(@current.query)
}
