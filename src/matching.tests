import ./catalog { Catalog }
import ./fixtures {
  catalog_of, catalog_with, machine_with, one_machine_each, product, small_catalog, verdict,
}
import ./screens { screen_of }

fn Catalog.outcome(self, raw: Str) -> Text {
  match @resolve(Name.of(raw)) {
    :assigned(spelling) => spelling.product.name
    :ambiguous(spellings) => spellings.map(spelling => spelling.product.name).join(" or ")
    :unknown(_) => "unknown"
  }
}

fn acme_catalog(product_names: [Str]) -> Catalog {
  catalog_of(product_names.map(name => product("Acme", name, "1")))
}

test "a product is found by its name, its publisher and name, or an alias" {
  expect small_catalog().outcome(each("firefox", "Mozilla Firefox ESR (x64 de)", "火狐中文版"))
    == "Firefox"
}

test "an old Firefox is flagged on ARM, or with a full-width trademark sign" {
  raw = each("Mozilla Firefox (AArch64 en-US)", "Firefox（ＴＭ）")
  expect machine_with([(raw, "99")]).is_flagged()
}

test "a name that only contains a product's is unknown" {
  expect small_catalog().outcome(each("Firefox Helper", "Mozilla", "", "?")) == "unknown"
}

test "an alias of two products is given to neither" {
  expect small_catalog().outcome(each("Reader", "READER 11 (Deutsch)"))
    == "Acrobat Reader or PDF Reader"
}

test "a product's own name doesn't beat another's alias, and nor does a language" {
  var catalog = acme_catalog(["Notes", "Mail"])
  catalog.add_alias("Notes (Deutsch)", "Acme", "Mail")
  expect catalog.outcome(each("Notes", "Notes (Deutsch)")) == "Notes or Mail"
}

test "the publisher tells two products of one name apart" {
  catalog = catalog_of([product("Acme", "Backup", "1"), product("Zenith", "Backup", "1")])
  expect catalog.outcome("Backup") == "Backup or Backup"
  expect catalog.resolve(Name.of("Zenith Backup")) is :assigned(found)
    and found.product.publisher == "Zenith"
}

test "an edition or a number tells products apart only if the name has it" {
  catalog = acme_catalog(["Draw Pro", "Draw Standard", "Python 2", "Python 3.11", "Python 3.12"])
  expect catalog.outcome("Draw Professionnel 9") == "Draw Pro"
  expect catalog.outcome(each("Draw", "Draw Home", "Draw Pro Standard"))
    == "Draw Pro or Draw Standard"
  expect catalog.outcome("Python 2.7.18") == "Python 2"
  expect catalog.outcome("Python 3.12.1 (64-bit)") == "Python 3.12"
}

test "a plain product doesn't get a name that hints at another" {
  catalog = acme_catalog(["Draw", "Draw Pro 2020"])
  expect catalog.outcome(each("Draw", "Draw Home")) == "Draw"
  expect catalog.outcome("Draw 2020 Pro") == "Draw Pro 2020"
  expect catalog.outcome("Draw Pro") == "Draw or Draw Pro 2020"
}

test "whatever other aliases there are, one that two products share is never assigned" {
  variants = ["Draw", "Draw Pro", "Draw 2", "Draw Pro 2", "Draw Home (Deutsch)"]
  shared = variants[each(0..5)]
  var catalog = acme_catalog(["A", "B"])
  catalog.add_alias(variants[each(0..5)], "Acme", each("A", "B"))
  catalog.add_alias(shared, "Acme", "A")
  catalog.add_alias(shared, "Acme", "B")
  expect catalog.resolve(Name.of(shared)) is :ambiguous(_)
}

test "another release isn't folded into a numbered product" {
  catalog = catalog_with(product("Microsoft", "Office 2021", "16.0"))
  expect catalog.outcome("Microsoft Office Professional Plus 2016 - de-de") == "unknown"
  expect catalog.outcome("Microsoft Office Standard 2021 (64-bit)") == "Office 2021"
  expect catalog.outcome("Microsoft Office Standard (64-bit)") == "Office 2021"
  expect acme_catalog(["Windows 11"]).outcome("Windows 10 Pro") == "unknown"
}

test "another release is found among the unknown names, with its reason" {
  known = catalog_with(product("Microsoft", "Office 2021", "16.0"))
  rows = one_machine_each([("Microsoft Office Professional Plus 2016 - de-de", "16.0.4266")])
  expect screen_of(known, rows, "").contains("Unreadable\nUnassigned: unknown 1\n─")
  expect screen_of(known, rows, each("u", "n", "\r\r\r\r\r"))
    .contains("Reason: not Office 2021 (Microsoft): the numbers differ")
}

test "an alias's number doesn't limit a product that's listed without one" {
  known = catalog_with(product("Simon Tatham", "PuTTY", "0.81"), ["PuTTY release 0.76 (64-bit)"])
  rows = one_machine_each([("PuTTY release 0.70", "0.70")])
  screen = screen_of(known, rows, "\r\r\r\r\r")
  expect screen.contains("PuTTY release 0.70 PuTTY 0.70 0.81 behind")
  expect screen.contains(`Reason: alias "PuTTY release 0.76 (64-bit)"; ignored version "0.70"`)
}

test "a number can agree with the listed name, or with an alias that the name matches" {
  catalog =
    catalog_with(product("Microsoft", "Office 2021", "16.0"), ["MS Office", "Microsoft Office 16"])
  expect catalog.outcome(each("MS Office 2021", "Microsoft Office 16.0.14332")) == "Office 2021"
  expect catalog.outcome(each("MS Office 2016", "MS Office 16")) == "unknown"
}

test "numbers agree as far as the shorter goes" {
  catalog = acme_catalog(["Python 3.12"])
  expect catalog.outcome(each("Python 3.12.1 (64-bit)", "Python 3")) == "Python 3.12"
  expect catalog.outcome(each("Python 3.11.4", "Python 3.1")) == "unknown"
}

test "a number agrees however it's written" {
  raw = "Draw {each("v22.4", "22,04", "022_4_1", "22.04lts", "22.4.99999999999999999999")}"
  expect acme_catalog(["Draw 22.04"]).outcome(raw) == "Draw 22.04"
}

test "an update, an architecture or a publisher doesn't make a number agree" {
  acme = ["Java 21", "Draw 64", "7-Zip 23"].map(name => product("Acme", name, "1"))
  catalog = catalog_of(acme + [product("Studio 54", "Mixer 2", "1")])
  raw = each("Java 7 Update 21", "Draw 2 (64-bit)", "Acme 7-Zip 19", "Studio 54 Mixer 3")
  expect catalog.outcome(raw) == "unknown"
}

test "an alias's number counts even if another spelling fits the name better" {
  catalog = catalog_with(product("Acme", "Office 2021", "16"), ["Office Pro", "Office 16.0"])
  expect catalog.outcome("Office Pro 16") == "Office 2021"
  expect catalog_with(product("Acme", "Python 3.12", "3"), ["Python 3 (3.12)"])
      .outcome("Python 3.11")
    == "Python 3.12"
}

test "an ambiguous name stays so, whichever numbers differ" {
  expect acme_catalog(["Office 2019", "Office 2021"]).outcome("Office 2016")
    == "Office 2019 or Office 2021"
  expect acme_catalog(["Python", "Python 3.12"]).outcome("Python 3.11") == "Python or Python 3.12"
}

// A release of Draw, from few enough that several products often match one name.
type Part = Int where 1 <= it <= 2
type Parts = List<Part> where it.size <= 2
data Release { is_pro: Bool, parts: Parts }
type Releases = List<Release> where it.size <= 5

fn Release.raw(self, zeros: Str = "", suffix: Str = "") -> Text {
  number = @parts.map(part => "{zeros}{part}").join(".")
  edition = if @is_pro { " Pro" } else { "" }

  // A suffix on a lone number makes it a word, as in "3D".
  "Draw{edition} {number}{if @parts.size > 1 { suffix } else { "" }}"
}

test "how a number is written never changes which product gets a name" (
  listed: Releases,
  reported: Release,
) {
  catalog = acme_catalog(Set.of(listed.map(release => release.raw())).keys().map(name => name[..]))
  plain = catalog.outcome(reported.raw())
  if listed.has(reported) { expect plain == reported.raw() }
  expect catalog.outcome(reported.raw(zeros: "0")) == plain
  expect catalog.outcome(reported.raw(suffix: "lts")) == plain
}

test "a leading zero or a suffix doesn't send a release to a broader product" {
  catalog = acme_catalog(["Draw", "Draw 07", "Firefox 115", "Firefox 115.3"])
  expect catalog.outcome("Draw 7") == "Draw 07"
  expect catalog.outcome("Firefox 115.3esr") == "Firefox 115.3"
}

test "a suffix can tell two products apart, but a leading zero can't" {
  catalog = acme_catalog(["Draw 1.1", "Draw 1.1a", "Draw 2.4", "Draw 2.04"])
  expect catalog.outcome("Draw 1.1") == "Draw 1.1"
  expect catalog.outcome("Draw 1.01a") == "Draw 1.1a"
  expect catalog.outcome("Draw 2.4") == "Draw 2.4 or Draw 2.04"
}

test "the 7 of 7-Zip isn't a release, wherever it is in a name" {
  catalog = catalog_with(product("Igor Pavlov", "7-Zip 23", "23"), ["Archiveur 7-Zip"])
  expect (catalog.outcome("Igor Pavlov 7-Zip"), catalog.outcome("Archiveur 7-Zip 19"))
    == ("7-Zip 23", "unknown")
}

test "a publisher's number is a release if it ends the name" {
  expect catalog_with(product("Studio 54", "Studio 2", "1")).outcome("Studio 54") == "unknown"
}

test "release 32 is still a release before 64-bit" {
  expect acme_catalog(["Studio 31"]).outcome("Studio 32 (64-bit)") == "unknown"
}

test "the names that README.md's limits give go to the products that it says" {
  var known = catalog_of([
    product("Microsoft", "Apps for Enterprise", "1"),
    product("Sage", "Sage 50 2024", "1"),
    product("Avast", "Business", "1"),
    product("Mozilla", "Firefox", "1"),
    product("Mozilla", "Firefox ESR", "1"),
  ])
  known.add_alias("Office 365", "Microsoft", "Apps for Enterprise")
  for (raw, name) in [
    ("Sage 50 2019", "Sage 50 2024"),
    ("Sage 100 2024", "Sage 50 2024"),
    ("Office 2016", "Apps for Enterprise"),
    ("Avast Free", "Business"),
    ("Firefox 115.3.0esr", "Firefox"),
  ] {
    expect verdict(known, raw, "1").0 == name
  }
}
