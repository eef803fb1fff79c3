import ./fixtures {
  catalog_of, catalog_with, one_of, product, row, small_catalog, survey_of, with_invisible,
}
import ./group { Group }

fn reason_for(raw: Str) -> Text {
  reason(Naming.of(raw, small_catalog([product("Acme", "Draw Pro", "1")])))
}

test "a reason says what matched and what was ignored" {
  expect reason_for("Firefox") == `product name "Firefox"`
  expect reason_for("火狐中文版") == `alias "火狐"; ignored language "中文版"`
  expect reason_for("MOZILLA-FIREFOX")
    == `product name "Mozilla Firefox"; ignored case, accents or punctuation`
  expect reason_for("Draw Professionnel 9 (x64)")
    == `product name "Draw Pro"; edition "Professionnel" agrees; ignored version "9", architecture "x64"`
}

test "a reason says why a name is unassigned" {
  expect reason_for("Mystery Tool 2")
    == `no product or alias is "Mystery Tool"; ignored version "2"`
  expect reason_for("Reader")
    == `could be Acrobat Reader (Adobe) by alias "Reader", or PDF Reader (Foxit) by alias "Reader"`
}

test "the number that ruled a product out isn't called ignored" {
  known = catalog_with(product("Microsoft", "Office 2021", "16.0"))
  expect reason(Naming.of("Office 2016 - de-de", known))
    == `not Office 2021 (Microsoft): the numbers differ; ignored language "de-de"`
}

test "a number agrees with the listed name, or with the alias that the reason gives" {
  known = catalog_with(product("Microsoft", "Office 2021", "16.0"), ["MS Office", "Office 16"])
  expect reason(Naming.of("MS Office 2021", known)) == `alias "MS Office"; version "2021" agrees`
  expect reason(Naming.of("Office 16.0.14332 v2", known))
    == `alias "Office 16"; version "16.0.14332" agrees; ignored version "v2"`
}

test "one update isn't said to agree with another" {
  known = catalog_with(product("Oracle", "Java", "8u381"), [each("JRE 8 Update 381", "JRE 8u381")])
  expect reason(Naming.of("JRE 8 Update 381", known)).ends_with(`version "8 Update 381" agrees`)
  expect reason(Naming.of("JRE 8 Update 202", known)).ends_with(`ignored version "8 Update 202"`)
}

test "each name is under exactly one heading, with its machines counted once" (
  picks: List<(u8, u8, u8)>,
) {
  raws = ["Firefox", "firefox", "火狐", "Acrobat Reader", "Reader", "Mystery", ""]
  reports =
    picks.map(((computer, name, release)) => ("pc{computer % 3}", raws[name % 7], "{release % 3}"))
  rows = reports.map(((computer, raw, release)) => row(computer, "Oslo", 1, raw, release))
  company = Group.company(survey_of(rows))
  listed = company.children().flat_map(child => names_in(child.members))

  expected = reports.group_by(report => "{report.1}")
  expect listed.map(folded => folded.naming.raw).sorted() == expected.keys().sorted()
  for folded in listed {
    own = expected.get(folded.naming.raw) else panic("it was just seen")
    expect folded.machines == Set.of(own.map(report => report.0)).size
    expect folded.versions == Set.of(own.map(report => report.2))
  }
}

// Every group's counts, and the machines and versions of each of its raw names.
fn counts_below(parent: Group) -> List<Text> {
  names = names_in(parent.members).map(folded => (folded.machines, folded.versions.keys()))
  ["{parent.tally} {names}"] + parent.children().flat_map(child => counts_below(child.value))
}

test "invisible characters in any names change no flag, group or count of raw names" (
  reports: List<(u8, u8, Bool, [u8; 3])>,
  picks: [u8; 5],
) {
  raws = ["Firefox", "Acme Draw 2 (x64 sk)", "Sketch", "Draw 3", "Reader", "Mystery"]
  counts = [false, true].map(is_marked => {
    listed = ["Acme", "Draw 2", "Sketch", "Acme", "Draw 2"]
    cells = marked_if(listed, picks, is_marked)
    var known = small_catalog([product(cells[0], cells[1], "100")])
    known.add_alias(cells[2], cells[3], cells[4])
    rows = reports.map(((computer, name, is_old, marks)) => {
      own = marked_if(["pc{computer % 3}"[..], "Le Mans", raws[name % raws.size]], marks, is_marked)
      row(own[0], own[1], 1, own[2], if is_old { "99" } else { "128" })
    })

    counts_below(Group.company(survey_of(rows, known)))
  })

  expect counts[1] == counts[0]
}

fn marked_if(names: [Str], picks: [u8], is_marked: Bool) -> List<Text> {
  List.filled_by(names.size, at => if is_marked {
    one_of(with_invisible(names[at]), picks[at])
  } else {
    names[at]
  })
}

// A name as its parts, from few enough that two names often share some.
type Core = draw | sketch
type Part = Int where 1 <= it <= 2
type Dotted = List<Part> where 1 <= it.size <= 3
type TitleNumbers = List<Dotted> where it.size <= 2
data Title { core: Core, is_pro: Bool, numbers: TitleNumbers }
type Aliases = List<Title> where it.size <= 4

fn dotted(number: Dotted) -> Text { number.map(part => "{part}").join(".") }

fn Title.raw(self) -> Text {
  edition = if @is_pro { " Pro" } else { "" }
  "{@core.name}{edition} {@numbers.map(number => dotted(number)).join(" ")} (64-bit)"
}

fn model_agrees(number: Dotted, titles: [Title]) -> Bool {
  titles.flat_map(title => title.numbers).any(other => {
    (a, b) = ("{dotted(number)}.", "{dotted(other)}.")
    a.starts_with(b) or b.starts_with(a)
  })
}

fn naming_of(reported: Title, listed: Title, aliases: [Title]) -> Naming {
  var known = catalog_with(product("Acme", listed.raw(), "1"))
  for alias in aliases { known.add_alias(alias.raw(), "Acme", listed.raw()) }
  Naming.of(reported.raw(), known)
}

test "a matching name is assigned unless its numbers all differ, and then it says so" (
  reported: Title,
  listed: Title,
  aliases: Aliases,
) {
  matched = aliases.filter(alias => alias.core == reported.core)
  is_match = reported.core == listed.core or not matched.is_empty()
  differs = not listed.numbers.is_empty()
    and not reported.numbers.is_empty()
    and not reported.numbers.any(number => model_agrees(number, matched + [listed]))

  naming = naming_of(reported, listed, aliases)
  expect (naming.product() is not none) == (is_match and not differs)
  expect reason(naming).starts_with("not {listed.raw()} (Acme): the numbers differ")
    == (is_match and differs)
}

test "a reason says that a number agrees only if it does" (
  reported: Title,
  listed: Title,
  aliases: Aliases,
) {
  matched = aliases.filter(alias => alias.core == reported.core)
  given = reason(naming_of(reported, listed, aliases))
  for number in reported.numbers {
    if given.contains("version \"{dotted(number)}\" agrees") {
      expect model_agrees(number, matched + [listed])
    }
  }
}

test "a number in a product's or publisher's own name is never taken for a version" (
  listed: TitleNumbers,
  aliased: TitleNumbers,
  reported: TitleNumbers,
) {
  written =
    each("BRAND Draw", "Studio FIRM BRAND-Draw", "Logiciel BRAND Draw", "Studio FIRM Sketch")

  // The same catalog and name, with words and then with numbers that a release could have.
  outcomes = [("Brand", "Firm"), ("1", "2")].map(((brand, firm)) => {
    spelled = written.replace("BRAND", brand).replace("FIRM", firm)
    known = catalog_with(product("Studio {firm}", numbered("{brand} Draw", listed), "1"), [
      numbered("Logiciel {brand} Draw", aliased),
      "Studio {firm} Sketch",
    ])

    naming = Naming.of(numbered(spelled, reported), known)
    (naming.product() is none, reason(naming).count("version"))
  })

  expect outcomes[1] == outcomes[0]
}

fn numbered(name: Str, numbers: TitleNumbers) -> Text {
  "{name} {numbers.map(number => dotted(number)).join(" ")}"
}

test "the edition that makes a name ambiguous isn't called ignored" {
  known = catalog_of([product("Acme", "Draw", "1"), product("Acme", "Draw Pro 2020", "1")])
  expect Naming.of("Draw", known).product() is not none
  expect reason(Naming.of("Draw Pro Trial (x64)", known)).cut(';').1
    == ` considered edition "Pro"; ignored edition "Trial", architecture "x64"`
}

type Owner = first | second | third
type Shared = List<(Owner, Title)> where it.size <= 6

fn products_named(naming: Naming) -> Set<Text> {
  Set.of<Text>(match naming.outcome {
    :assigned(spelling) => [spelling.product.name]
    :ambiguous(spellings) => spellings.map(spelling => spelling.product.name)
    :unknown(other) => ["not {other?.name else "any"}"]
  })
}

test "a name has the same outcome without all that its reason calls ignored" (
  reported: Title,
  aliases: Shared,
) {
  listed = ["First", "Second 1", "Third 2.1"]
  var known = small_catalog(listed.map(name => product("Acme", name, "1")))
  for (owner, alias) in aliases {
    known.add_alias(Title { ..alias, core: reported.core }.raw(), "Acme", listed[Int(owner)])
  }

  naming = Naming.of(reported.raw(), known)
  given = reason(naming)
  ignored = given.cut_text("; ignored ").1 else panic("the architecture is always ignored")
  rest = Title {
    core: reported.core,
    is_pro: reported.is_pro and not ignored.contains(`"Pro"`),
    numbers: reported.numbers.filter(number => not ignored.contains("\"{dotted(number)}\"")),
  }

  expect products_named(Naming.of(rest.raw(), known)) == products_named(naming)
}

test "an unlisted language after an architecture is ignored, and an old Firefox is flagged" {
  for (raw, language) in [
    ("Mozilla Firefox (x64 sk)", "sk"),
    ("Mozilla Firefox 100.0 (x86 es-CL)", "es-CL"),
    ("Mozilla Firefox (x64 en-ZA)", "en-ZA"),
  ] {
    given = reason_for(raw)
    expect given.starts_with(`product name "Mozilla Firefox"; ignored `)
    expect given.ends_with("language \"{language}\"")
    rows = [row("pc1", "Oslo", 1, raw, "100.0")]
    expect survey_of(rows).machines[0].is_flagged()
  }
}
