// One screenful of the browser: its rows, in the order that they're shown.
import text_search
import ./folding { Folded }
import ./group { Group }
import ./install { Install }
import ./letters { without_invisible }
import ./machine { Machine }

pub type Rows = groups(List<Frozen<Group>>) | names(List<Folded>) | installs(List<Frozen<Install>>)

fn Rows.count(self) -> Size {
  match self {
    :groups(groups) => groups.size
    :names(names) => names.size
    :installs(installs) => installs.size
  }
}

fn Rows.at(self, places: [Size]) -> Rows {
  match self {
    :groups(groups) => :groups(places.map(place => groups[place]))
    :names(names) => :names(places.map(place => names[place]))
    :installs(installs) => :installs(places.map(place => installs[place]))
  }
}

// The state is copied at each key, so everything large in it is frozen. `rows` are those of
// `all_rows` that pass the filters. Two can look alike, so `places` has their positions in it.
pub type Page {
  pub readonly title: Text,
  pub readonly caption: List<Text>,  // These phrases are shown with commas between.
  pub readonly all_rows: Frozen<Rows>,
  pub readonly rows: Frozen<Rows>,
  places: Frozen<List<Size>>,
  pub readonly query: Text = "",
  pub selected: Size = 0,
}
  claim match @all_rows.value {
    :groups(all) => @rows.value is :groups(shown) and are_picked(shown, all, @places.value)
    :names(all) => @rows.value is :names(shown) and are_picked(shown, all, @places.value)
    :installs(all) => @rows.value is :installs(shown) and are_picked(shown, all, @places.value)
  }

spec fn are_picked<T: Exact>(shown: [T], all: [T], places: [Size]) -> Bool {
  shown.size == places.size
    and every at, place in places { place < all.size and identical(shown[at], all[place]) }
}

fn Page.new(title: Str, take rows: Rows, caption: List<Text> = []) -> Page {
  places: List<Size> = List.filled_by(rows.count(), place => place)
  all_rows = Frozen.of(rows)
  Page { title, caption, all_rows, rows: all_rows, places: Frozen.of(places) }
}

pub fn Page.below(parent: Group) -> Page {
  claim identical(result.all_rows, result.rows)
  claim result.rows.value is :groups(shown) and is_permutation(shown, parent.children())

  var children = parent.children()
  if parent.level is :product {
    children.sort_with((a, b) => is_older(a.value, b.value))
  } else {
    children.sort_by(
      child => (Int(child.section), -child.tally.behind, text_search.fold(child.label))
    )
  }

  Page.new(parent.label, :groups(children), lines_caption(parent))
}

fn lines_caption(parent: Group) -> List<Text> {
  if parent.level is not :product { return [] }
  example = parent.example()
  lines = example.naming.lines() else return []
  var phrases = lines.all.map(one => "{one.line.label()} from {one.oldest.label()}")
  phrases[0].insert(0, "Lines: ")
  phrases
}

pub fn Page.of_names(title: Str, take names: List<Folded>) -> Page {
  claim identical(result.all_rows, result.rows)
  claim result.rows.value is :names(shown) and is_permutation(shown, old names)

  // Ambiguous names go before unknown ones, which are usually many more.
  names.sort_by(
    folded => (
      folded.naming.outcome is :unknown(_),
      -folded.machines,
      text_search.fold(folded.naming.raw),
    )
  )
  Page.new(title, :names(names))
}

// The machine's whole latest inventory, and not just the product that led to it.
pub fn Page.of_machine(computer: Machine) -> Page {
  claim identical(result.all_rows, result.rows)
  claim result.rows.value is :installs(shown)
    and is_permutation(shown, computer.holdings.flat_map(holding => holding.installs))

  var installs = computer.holdings.flat_map(holding => holding.installs)
  installs.sort_by(one => (Int(one.standing), text_search.fold(one.naming.subject_label())))
  flag = if computer.is_flagged() { "flagged" } else { "not flagged" }
  caption = "Latest inventory {computer.date}: {flag}"
  Page.new(computer.name, :installs(installs), [caption])
}

pub fn Page.selected_group(self) -> Frozen<Group>? {
  :groups(groups) = @rows.value else return none
  groups.get(@selected)
}

// `is_behind_only` never hides what's unassigned, since that may be behind too.
pub fn Page.filter(edit self, query: Str, is_behind_only: Bool) {
  claim identical(@all_rows, old @all_rows)

  // With no query, only an assigned group with nobody behind can be hidden.
  claim not query.is_empty() or match @all_rows.value {
    :groups(groups) => @rows.value is :groups(shown) and every child in groups {
      if not is_behind_only or child.tally.behind > 0 or child.section is not :assigned {
        any kept in shown { identical(kept, child) }
      }
    }
    :names(names) => @rows.value is :names(shown) and identical(shown, names)
    :installs(installs) => @rows.value is :installs(shown) and identical(shown, installs)
  }

  // The selected row stays selected if it's still shown, and otherwise the first is.
  claim match @rows.value {
    :groups(shown) =>
      (old @rows).value is :groups(before) and keeps_place(before, old @selected, shown, @selected)
    :names(shown) =>
      (old @rows).value is :names(before) and keeps_place(before, old @selected, shown, @selected)
    :installs(shown) => (old @rows).value is :installs(before)
      and keeps_place(before, old @selected, shown, @selected)
  }

  wanted = searchable(query)
  prove if query.is_empty() { wanted.is_empty() }
  places = match @all_rows.value {
    :groups(groups) => places_where(groups, child => {
      is_hidden = is_behind_only and child.section is :assigned and child.tally.behind == 0
      not is_hidden and mentions(child.label, wanted)
    })
    :names(names) => places_where(names, folded => mentions(folded.naming.raw, wanted))
    :installs(installs) => places_where(
      installs,
      one => mentions(one.naming.raw, wanted) or mentions(one.naming.subject_label(), wanted),
    )
  }

  chosen = @places.value.get(@selected)
  @selected = places.find_where(place => place == chosen) else 0

  // Without this step, the proof of the last claim is at the edge of the search.
  prove if chosen is some(place) and places.has(place) {
    places.get(@selected) == place
  } else {
    @selected == 0
  }

  @query = query
  @rows = Frozen.of(@all_rows.value.at(places))
  @places = Frozen.of(places)
}

fn places_where<T>(rows: [T], is_shown: fn(T) -> Bool) -> List<Size> {
  claim every place in result { place < rows.size and is_shown(rows[place]) }
  claim every place, row in rows {
    if is_shown(row) { result.has(place) }
  }

  claim if (every row in rows { is_shown(row) }) {
    result.size == rows.size and every at, place in result { place == at }
  }

  var places = List<Size>()
  for place, row in rows {
    if is_shown(row) { places.push(place) }
  }

  places
}

spec fn keeps_place<T: Exact>(before: [T], was: Int, after: [T], now: Int) -> Bool {
  if before.get(was) is some(row) and any kept in after { identical(kept, row) } {
    after.get(now) is some(chosen) and identical(chosen, row)
  } else {
    now == 0
  }
}

fn mentions(text: Str, wanted: Str) -> Bool {
  wanted.is_empty() or searchable(text).contains(wanted)
}

fn searchable(text: Str) -> Text { text_search.fold(without_invisible(text)) }

// An unreadable version comes last.
fn is_older(a: Group, b: Group) -> Bool {
  first = a.example().version else return false
  second = b.example().version else return true
  first.is_below(second)
}
