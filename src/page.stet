// One screenful of the browser: its rows, in the order that they're shown.
import text_search
import ./folding { Folded }
import ./group { Group }
import ./install { Install }
import ./machine { Machine }

pub type Rows = groups(List<Frozen<Group>>) | names(List<Folded>) | installs(List<Frozen<Install>>)

// The state is copied at each key, so everything large in it is frozen.
pub data Page { title: Text, caption: Text? = none, rows: Frozen<Rows>, selected: Size = 0 }

pub fn Page.below(parent: Group) -> Page {
  var children = parent.children()
  if parent.level is :product {
    children.sort_with((a, b) => is_older(a.value, b.value))
  } else {
    children.sort_by(
      child => (Int(child.section), -child.tally.behind, text_search.fold(child.label))
    )
  }

  Page { title: parent.label, rows: Frozen.of(:groups(children)) }
}

pub fn Page.of_names(title: Str, take names: List<Folded>) -> Page {
  // Ambiguous names go before unknown ones, which are usually many more.
  names.sort_by(
    folded => (
      folded.naming.outcome is :unknown,
      -folded.machines,
      text_search.fold(folded.naming.raw),
    )
  )
  Page { title, rows: Frozen.of(:names(names)) }
}

// The machine's whole latest inventory, and not just the product that led to it.
pub fn Page.of_machine(computer: Machine) -> Page {
  var installs = computer.holdings.flat_map(holding => holding.installs)
  installs.sort_by(one => (Int(one.standing), text_search.fold(one.naming.subject_label())))
  flag = if computer.is_flagged() { "flagged" } else { "not flagged" }
  caption = "Latest inventory {computer.date}: {flag}"
  Page { title: computer.name, caption, rows: Frozen.of(:installs(installs)) }
}

pub fn Page.selected_group(self) -> Frozen<Group>? {
  :groups(groups) = @rows.value else return none
  groups.get(@selected)
}

// An unreadable version comes last.
fn is_older(a: Group, b: Group) -> Bool {
  first = a.example().version else return false
  second = b.example().version else return true
  first.is_below(second)
}
