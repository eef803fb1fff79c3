// Where the analyst is in the tree. This module knows nothing about the screen.
import text_search
import ./group { Group }
import ./survey { Survey }

pub data Page { group: Frozen<Group>, rows: Frozen<List<Frozen<Group>>>, selected: Size = 0 }

// The state is copied at each key, so everything large in it is frozen. `above` holds the pages
// that led to this one, from the top down.
pub type Browser { pub readonly page: Page, pub readonly above: List<Page> = [] }

pub fn Browser.new(surveyed: Survey) -> Browser {
  Browser { page: page_of(Frozen.of(Group.company(surveyed))) }
}

pub fn Browser.select(edit self, row: Size) { @page.selected = row }

pub fn Browser.descend(edit self) {
  child = @page.rows.value.get(@page.selected) else return
  if child.level is :machine { return }
  next = page_of(child)
  @above.push(replace(edit @page, next))
}

pub fn Browser.go_back(edit self) {
  if @above.pop() is some(previous) { @page = previous }
}

fn page_of(parent: Frozen<Group>) -> Page {
  var children = parent.children()
  if parent.level is :product {
    children.sort_with((a, b) => is_older(a.value, b.value))
  } else {
    children.sort_by(
      child => (Int(child.section), -child.tally.behind, text_search.fold(child.label))
    )
  }

  Page { group: parent, rows: Frozen.of(children) }
}

// An unreadable version comes last.
fn is_older(a: Group, b: Group) -> Bool {
  first = a.example().version else return false
  second = b.example().version else return true
  first.is_below(second)
}
