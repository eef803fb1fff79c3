import ./fixtures { fleet_of, product, row, small_catalog }
import ./group { Group }
import ./survey { Survey }

fn reason_for(raw: Str) -> Text {
  var known = small_catalog()
  known.add_product(product("Acme", "Draw Pro", "1"))
  reason(Naming.of(raw, known))
}

test "a reason says what matched and what was ignored" {
  expect reason_for("Firefox") == `product name "Firefox"`
  expect reason_for("火狐中文版") == `alias "火狐"; ignored language "中文版"`
  expect reason_for("MOZILLA-FIREFOX")
    == `product name "Mozilla Firefox"; ignored case, accents or punctuation`
  expect reason_for("Draw Professionnel 9 (x64)")
    == `product name "Draw Pro"; edition "Professionnel" agrees; ignored version "9", architecture "x64"`
}

test "a reason says why a name is unassigned" {
  expect reason_for("Mystery Tool 2")
    == `no product or alias is "Mystery Tool"; ignored version "2"`
  expect reason_for("Reader")
    == `could be Acrobat Reader (Adobe) by alias "Reader", or PDF Reader (Foxit) by alias "Reader"`
}

test "each name is under exactly one heading, with its machines counted once" (
  picks: List<(u8, u8, u8)>,
) {
  raws = ["Firefox", "firefox", "火狐", "Acrobat Reader", "Reader", "Mystery", ""]
  reports =
    picks.map(((computer, name, release)) => ("pc{computer % 3}", raws[name % 7], "{release % 3}"))
  rows = reports.map(((computer, raw, release)) => row(computer, "Oslo", 1, raw, release))
  company = Group.company(Survey.of(fleet_of(rows), small_catalog()))
  listed = company.children().flat_map(child => names_in(child.members))

  expected = reports.group_by(report => "{report.1}")
  expect listed.map(folded => folded.naming.raw).sorted() == expected.keys().sorted()
  for folded in listed {
    own = expected.get(folded.naming.raw) else panic("it was just seen")
    expect folded.machines == Set.of(own.map(report => report.0)).size
    expect folded.versions == Set.of(own.map(report => report.2))
  }
}
