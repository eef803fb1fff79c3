import ./fixtures { catalog_with, one_of, product, row, survey_of, with_invisible }
import ./survey { Survey }

type Kind = groups | names | installs
type Step = select(u8) | find(u8) | toggle

// A machine can report a program at two versions, or twice at one, so rows can look alike.
fn page_of(kind: Kind) -> Page {
  rows = [
    ("Firefox", "99"),
    ("Acrobat Reader", "24"),
    ("Reader", "1"),
    ("Mystery", "1"),
    ("Mystery", "2"),
    ("Mystery", "1"),
    ("MYSTERY", "1"),
  ].map(((name, written)) => row("pc1", "Oslo", 1, name, written))
  page_in(survey_of(rows), kind)
}

fn page_in(surveyed: Survey, kind: Kind) -> Page {
  company = Group.company(surveyed)
  match kind {
    :groups => Page.below(company)
    :names => Page.of_names("Names", folding.names_in(company.members))
    :installs => Page.of_machine(surveyed.machines[0].value)
  }
}

fn labels_of(rows: Rows) -> List<Text> {
  match rows {
    :groups(groups) => groups.map(child => child.label)
    :names(names) => names.map(folded => folded.naming.raw)
    :installs(installs) => installs.map(one => one.naming.raw)
  }
}

test "a filter keeps the selected row if it can, and otherwise selects the first" (
  kind: Kind,
  steps: List<Step>,
) {
  queries = ["", "e", "o", "reader", "myst", "unass", "nothing"]
  var page = page_of(kind), query = "", is_behind_only = false
  labels = labels_of(page.all_rows.value)

  // The model numbers the rows, to tell apart those that look alike.
  numbers = List.filled_by(labels.size, at => at)
  var shown = copy numbers, chosen: Int? = 0
  for step in steps {
    match step {
      :select(pick) => if not shown.is_empty() {
        page.selected = pick % shown.size
        chosen = shown[page.selected]
      }
      :find(pick) => query = queries[pick % queries.size]
      :toggle => is_behind_only = not is_behind_only
    }

    page.filter(query, is_behind_only)
    shown = numbers.filter(
      at => labels[at].lower_ascii().contains(query)
        and not (is_behind_only and labels[at] == "Adobe")
    )
    if not shown.any(at => chosen == at) { chosen = shown.first() }
    expect labels_of(page.rows.value) == shown.map(at => labels[at])
    expect shown.get(page.selected) == chosen
  }
}

test "a filter ignores invisible characters, in the query and on every kind of page" (
  picks: [u8; 4],
) {
  publisher = one_of(with_invisible("Acme"), picks[0])
  listed = product(publisher, one_of(with_invisible("Draw"), picks[1]), "1")
  rows = [row("pc1", "Oslo", 1, one_of(with_invisible("Sketch"), picks[2]), "1")]
  surveyed = survey_of(rows, catalog_with(listed, ["Sketch"]))
  for (kind, shown) in [(Kind.groups, "acme"), (:names, "sketch"), (:installs, "sketch draw")] {
    var page = page_in(surveyed, kind)
    for query in ["acme", "draw", "sketch", ""] {
      page.filter(one_of(with_invisible(query), picks[3]).replace(" ", ""), false)
      expect (kind, query, page.rows.value.count() == 1) == (kind, query, shown.contains(query))
    }
  }
}
