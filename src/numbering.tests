import ./fixtures {
  JavaMajor, catalog_from_csv, catalog_of, catalog_with, java_catalog, one_machine_each, product,
  version_alike, version_of,
}
import ./install { Install, Naming }
import ./screens { screen_of, versions_screen }
import ./sheets

// Each of Java's styles, with the label that it has for any other product.
fn java_styles(major: JavaMajor, update: Int) -> List<(Text, Text)> {
  [
    ("1.{major}.0_{update}", "1.{major}.0.{update}"),
    ("1.{major}.0_{update}-b09", "1.{major}.0.{update} (9)"),
    ("1:1.{major}.0.{update}.b09-2.el9", "1.{major}.0.{update} (9.2.9)"),
    ("{major}U{update}", "{major}.0 ({update})"),
    ("{major}u{update}-b09", "{major}.0 ({update}.9)"),
    ("{major} Update {update}", "{major}.0 ({update})"),
  ]
}

const java_names: List<Text> = [
  "Java",
  "OpenJDK",
  "Acme jre Lite",
  "TEMURİN",
  "Amazon Corretto",
  "ZULU",
  "LibericaFX",
  "semeru",
  "JavaScript Kit",
  "Ｊａｖａ",
  "J\u{200b}DK",
]

const other_names: List<Text> = ["Terraform", "ESXi", "DJ Remix", "J-DK", "GraalVM", "Jav"]

test "a product's listed name alone says whether it's read in Java's styles" (
  major: JavaMajor,
  earlier: u8,
) {
  update = Int(earlier) + 1
  for listed in java_names + other_names {
    is_java = java_names.has(listed)

    // The publisher and the alias suggest the opposite.
    misleading = if is_java { "Runtime" } else { "Java JRE" }
    for (written, plain) in java_styles(major, update) {
      var known =
        sheets.read_supported("publisher,product,oldest_supported\n{misleading},{listed},{written}")
      known.add_alias(misleading, misleading, listed)
      expected = if is_java { "{major}.0.{update}" } else { plain }
      for raw in [listed, "{misleading} {listed}", misleading] {
        found = Install.new(Frozen.of(Naming.of(raw, known)), written)
        expect (raw, found.version_label(), found.needed()?.label()) == (raw, expected, expected)
      }

      windows = "{major}.0.{update}0.8"
      naming = Frozen.of(Naming.of("{misleading} {major} Update {update}", known))
      expect Install.new(naming, windows).version_label()
        == if is_java { expected } else { windows }
    }
  }
}

test "every copy of a Java is read in Java's styles, whatever the machine calls it" {
  var known = catalog_from_csv(["Red Hat,OpenJDK,,8u381", "Azul,ZULU,8,1.8.0_381"])
  known.add_alias("Runtime", "Red Hat", "OpenJDK")
  rows = one_machine_each([
    ("OpenJDK", "1.8.0.202.b08-2.el9"),
    ("Runtime", "1.8.0_202"),
    ("Runtime 8 Update 202", "8.0.2020.8"),
  ])
  expect screen_of(known, rows, "\r\r").contains("\n8.0.202 3 3 0 behind, needs 8.0.381\n")
  expect screen_of(known, one_machine_each([("ZULU", "8u402")]), "\r\r")
    .contains("\n8.0.402 8 1 0 0 supported\n")
}

test "an unassigned name is read in Java's styles only for its own text" (
  major: JavaMajor,
  earlier: u8,
) {
  update = Int(earlier) + 1
  for name in java_names + other_names {
    is_java = java_names.has(name)
    misleading = if is_java { "Runtime" } else { "Java" }
    other_release = catalog_with(product("Acme", "{misleading} 1", "1"), [name])
    var ambiguous =
      catalog_of([product("Acme", misleading, "1"), product("Zenith", misleading, "1")])
    for publisher in ["Acme", "Zenith"] { ambiguous.add_alias(name, publisher, misleading) }
    for known in [catalog_of([]), other_release, ambiguous] {
      naming = Frozen.of(Naming.of("{name} 2", known))
      for (written, plain) in java_styles(major, update) {
        found = Install.new(naming, written)
        expect (name, found.standing, found.version_label())
          == (name, :unassigned, if is_java { "{major}.0.{update}" } else { plain })
      }
    }
  }
}

test "an unassigned name's own text says whether it's a Java" {
  (raw, label) = each(("Acme JRE", "8.0.202"), ("Acme", "1.8.0.202"))
  expect screen_of(java_catalog(), one_machine_each([(raw, "1.8.0_202")]), "\r\r")
    .contains("\n{label} 1 unassigned\n")
}

test "underscores separate the numbers of a product that isn't Java" {
  expect versions_screen("Terraform", "1.9", ["1.5.0_1", "1.8.0_12"]).contains("""
    1.5.0.1 1 1 0 behind, needs 1.9
    1.8.0.12 1 1 0 behind, needs 1.9
    """)
  expect versions_screen("Terraform", "1.5.0_1", ["1.9.8"]).contains("\n1.9.8 1 0 0 supported")
}

test "an update is a suffix for a product that isn't Java" {
  expect versions_screen("ESXi", "7.0 Update 3", ["7 Update 2", "7.0 Update 2", "7U1"]).contains("""
    7.0 (1) 1 1 0 behind, needs 7.0 (3)
    7.0 (2) 2 2 0 behind, needs 7.0 (3)
    """)
  expect versions_screen("ESXi", "7 Update 3", ["7.0 Update 3", "7.0 Update 4"]).contains("""
    7.0 (3) 1 0 0 supported
    7.0 (4) 1 0 0 supported
    """)
}

test "for any other product, an update is a suffix like a service pack" {
  written = each("7", "7.0") + each(" Update 2", "U2", " u2")
  expect version_of(written, :plain) == version_alike("7 SP2")
}

test "without a build, a version like Red Hat's Java is compared as written" {
  known = catalog_with(product("Muse", "Audacity", "2.0"))
  expect screen_of(known, one_machine_each([("Audacity", "1.8.0.402")]), "\r\r")
    .contains("1.8.0.402 1 1 0 behind, needs 2.0")
}
