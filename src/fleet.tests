import ./fixtures { fleet_of, row }

fn program_names(rows: [Row]) -> List<List<Text>> {
  fleet_of(rows).latest
    .map((_, inventory) => inventory.programs.map(program => program.name).sorted())
}

test "only the latest inventory counts, in any order" {
  var rows = [
    row("pc1", "Oslo", 1, "Old", "1"),
    row("pc1", "Oslo", 9, "A", "1"),
    row("pc1", "Oslo", 5, "Older", "1"),
    row("PC1", "Oslo", 9, "B", "1"),
  ]
  for at in 0..3 { rows.swap(at, each(at..4)) }
  expect program_names(rows) == [["A", "B"]]
}

test "each machine has its own latest date" {
  expect program_names([row("pc1", "Oslo", 9, "A", "1"), row("pc2", "Oslo", 1, "B", "1")])
    == [["A"], ["B"]]
}

test "two names are one machine only if they differ just in case" {
  for (a, b, machines) in [
    ("zürich-1", "ZÜRICH-1", 1),
    ("zürich-1", "zu\u{308}rich-1", 1),
    ("москва-1", "МОСКВА-1", 1),
    ("zürich-1", "zurich-1", 2),
    ("pc-1-11", "pc-11-1", 2),
    ("pc1", "pc01", 2),
    ("reception-laptop.oslo", "reception-laptop.rome", 2),
  ] {
    expect program_names([row(a, "Oslo", 1, "A", "1"), row(b, "Oslo", 2, "B", "1")]).size
      == machines
  }
}

test "a date far in the future is still the latest" {
  future = Row {
    ..row("pc1", "Oslo", 1, "A", "1"),
    date: Date.of(9999, 1, 1) else panic("no such date"),
  }

  expect program_names([future, row("pc1", "Oslo", 31, "B", "1")]) == [["A"]]
}

test "a machine that has moved is only in its new office" {
  moved = fleet_of([row("pc1", "Oslo", 1, "A", "1"), row("pc1", "Rome", 2, "A", "1")])
  expect moved.latest.map((_, inventory) => inventory.offices) == [["Rome"]]
}

test "an empty inventory replaces an earlier one" {
  empty = Row { ..row("pc1", "Oslo", 2, "", ""), program: none }
  expect program_names([empty, row("pc1", "Oslo", 1, "A", "1")]) == [[]]
}

test "a blank name isn't an office" {
  expect Office.named(each("", "  ", "\t", "\u{a0}", " \u{200e} ")) is none
}
