import ./fixtures {
  JavaMajor, catalog_with, java_catalog, one_machine_each, product, row, version_alike, version_of,
}
import ./install { Install, Naming }
import ./numbering { Numbering }
import ./screens { down, screen_of }

fn java_install(raw: Str, written: Str, oldest: Str = "8u381") -> Install {
  known = catalog_with(product("Oracle", "Java", oldest))
  Install.new(Frozen.of(Naming.of(raw, known)), written)
}

test "each of Java's styles has the same label" {
  expect version_of(each("8u381", "8 Update 381", "1.8.0_381"), :java).label() == "8.0.381"
}

test "only Java's own releases lose their leading 1" {
  minor = each(4, 9)
  expect version_alike("1.{minor}.0_2").label() == "1.{minor}.0.2"
}

test "however a Java update is reported, its own number gives its version and verdict" (
  major: JavaMajor,
  update: u16,
  build: u8,
  needed: u16,
) {
  for (raw, written) in [
    ("Java", "1.{major}.0_{update}"),
    ("Java", "{major}u{update}"),
    ("Java {major} Update {update}", "{major}.0.{update}"),
    ("Java {major} Update {update}", "1.{major}.0_{update}"),
    ("Java {major} Update {update}", "{major}.0.{update}0"),
    ("Java {major} Update {update} (64-bit)", "{major}.0.{update}0.{build}"),
    ("JAVA™ {major}  ＵＰＤＡＴＥ 0{update} - de-de", "v{major}, 0, {update}0, {build}"),
    ("Oracle Java v{major} (Update {update})", "{major}.0.{update}0-ea-b{build}"),
  ] {
    found = java_install(raw, written, "{major}u{needed}")
    expect found.version == Numbering.java.read("{major}.0.{update}")
    expect found.standing == if update < needed { :behind } else { :supported }
  }
}

// Each way to write an update with its build.
fn with_build(major: JavaMajor, update: u16, build: u8) -> List<Text> {
  number = "b{build.zero_pad(2)}"
  var styles: List<Text> = ["1.{major}.0.{update}.{number}", "1.{major}.0.{update}-{number}"]
  for plain in ["{major}u{update}", "{major} Update {update}", "1.{major}.0_{update}"] {
    for gap in ["", "-", ".", "+", " "] { styles.push("{plain}{gap}{number}") }
  }

  styles
}

const package_releases: List<Text> = [
  "", "-2.el9", "-1.el7_9.x86_64", "-0ubuntu1~20.04", "-1~deb9u1", " (64-bit)",
]

test "no build or package release changes a Java update's version" (
  major: JavaMajor,
  update: u16,
  build: u8,
) {
  for style in with_build(major, update, build) {
    for release in package_releases {
      for written in ["{style}{release}", "1:{style}{release}", "V{style.upper_ascii()}{release}"] {
        expect (written, Numbering.java.read(written))
          == (written, Numbering.java.read("{major}.0.{update}"))
      }
    }
  }
}

test "only the updates decide a verdict, whichever side has a build" (
  major: JavaMajor,
  update: u16,
  builds: (u8, u8),
) {
  reports = with_build(major, update, builds.0) + ["{major}u{update}"]
  for needed in [update, update.saturating_add(1)] {
    for oldest in with_build(major, needed, builds.1) {
      known = catalog_with(product("Oracle", "Java", oldest))
      naming = Frozen.of(Naming.of("Java {major} Update {update}", known))
      for written in reports + ["{major}.0.{update}0.{builds.0}"] {
        expect (oldest, written, Install.new(naming, written).standing)
          == (oldest, written, if update < needed { :behind } else { :supported })
      }
    }
  }
}

test "early access is one version, between its release and the update before" (
  major: JavaMajor,
  before: u8,
  build: u8,
) {
  update = u16(before) + 1
  styles = with_build(major, update, build).map(style => "{style}-0.1.ea.el9")
  for written in styles + ["1.{major}.0_{update}-ea-b{build}", "{major}u{update}-ea-b{build}"] {
    found = java_install("Java", written, "{major}u{update}")
    expect (written, found.version) == (written, Numbering.java.read("{major}u{update}-ea"))
    expect found.standing == :behind
    expect java_install("Java", written, "{major}u{before}").standing == :supported
  }
}

test "a build never hides the next Java in a list" {
  (between, epoch) = (each("; ", ", ", "/", " ", " and "), each("", "1:"))
  for first in with_build(8, 402, 6) {
    for release in package_releases {
      for second in ["8u202", "1.8.0_202-b08", "1.8.0.362.b09-4.el9"] {
        written = "{epoch}{first}{release}{between}{epoch}{second}"
        expect (written, Numbering.java.read(written)) is (_, none)
      }
    }
  }
}

test "a patched Java isn't flagged for its build, or for the supported version's" {
  expect java_install("Java", "1.8.0.402.b06-2.el9").standing == :supported
  expect java_install("Java", "8u381", oldest: "1.8.0_381-b09").standing == :supported
  expect java_install("Java", "1.8.0_402-b06").version_label() == "8.0.402"
}

test "a Java update's patch stays, with or without its build" {
  expect java_install("Java", each("8u402c", "1.8.0_402c-b06")).version_label() == "8.0.402c"
}

test "a build that doesn't come right after the update leaves the version as written" {
  found = java_install("Java", "1.8.0.181-7.b13.el7", oldest: "8u51")
  expect found.version_label() == "1.8.0.181 (7.13.7)" and found.standing is :behind
}

test "a b and digits keep their meaning after anything but a Java update" {
  for (written, label) in [
    ("1.4.0.402.b06", "1.4.0.402 (6)"),
    ("1.9.0.402.b06", "1.9.0.402 (6)"),
    ("1.8.1.402.b06", "1.8.1.402 (6)"),
    ("2.8.0.402.b06", "2.8.0.402 (6)"),
    ("1.8.0.402.1.b06", "1.8.0.402.1 (6)"),
    ("1.8.0.402-2.el9", "1.8.0.402 (2.9)"),
    ("1.8.0.402.b", "1.8.0.402"),
    ("1.8.0.4b2", "1.8.0.4 beta (2)"),
    ("8.0.402-b06", "8.0.402 (6)"),
    ("1.8.0_402.1b2", "8.0.402.1 beta (2)"),
    ("8u402-web2", "8.0.402 (2)"),
  ] {
    expect version_of(written, :java).label() == label
  }
}

test "a Java update is one group, whatever its build" {
  reported = [
    "8u402", "8u402-b06", "8u402b06", "1.8.0_402-b06", "1.8.0.402.b06", "1:1.8.0.402.b06-2.el9",
    "1.8.0.362.b09-4.el9",
  ]
  rows = one_machine_each(reported.map(written => ("Java", written)))
  screen = screen_of(java_catalog(), rows, "\r\r")
  expect screen.contains("Machines 7 Flagged 1")
  expect screen.contains("""
    Version Machines Behind Unreadable
    8.0.362 1 1 0 behind, needs 8.0.381
    8.0.402 6 0 0 supported
    ─
    """)
  for at, written in reported {
    keys = if at < 6 { "\r\r{down}\r\r{down.repeat(at)}\r" } else { "\r\r\r\r\r" }
    expect screen_of(java_catalog(), rows, keys).contains("Java Java {written} 8.0.381")
  }
}

test "the supported Java can be listed with its build" {
  known = catalog_with(product("Oracle", "Java", "1.8.0_381-b09"))
  rows = one_machine_each([
    ("Java", "8u381"),
    ("Java", "1.8.0.381.b05"),
    ("Java 8 Update 381", "8.0.3810.9"),
    ("Java", "1.8.0.381.b03-0.1.ea.el9"),
    ("Java", "1.8.0_402-b06; 1.8.0_202-b08"),
  ])
  expect screen_of(known, rows, "\r\r").contains("""
    8.0.381 beta 1 1 0 behind, needs 8.0.381
    8.0.381 3 0 0 supported
    unreadable 1 0 1 unreadable
    """)
}

test "an update in a name changes only the version that's ten times it" {
  (major, minor, third) = (each(7, 8, 18), each(0, 1), each(0, 4, 40, 401, 400, 410, 4000))
  written = "{major}.{minor}.{third}.9"
  expected = if (major, minor, third) == (8, 0, 400) { "8.0.40" } else { written }
  expect java_install("Java 8 Update 40", written).version_label() == expected
  for raw in ["Java", "Java 8", "Java 8u40", "Java 8 40", "Java Update 40", "Java 8.1 Update 40"] {
    expect java_install(raw, written).version_label() == written
  }
}

test "Java's other styles aren't taken for Windows'" {
  expect java_install("Java 8 Update 40", each("8u400", "1.8.0_400")).version_label() == "8.0.400"
}

test "a version with an epoch isn't in Windows' style" {
  expect java_install("Java 8 Update 202", "1:8.0.2020").version_label() == "8.0.2020"
}

test "a name doesn't make a list of versions readable" {
  expect java_install("Java 8 Update 401", "8.0.4010, 8.0.400").standing is :unreadable
}

test "an update can be too large for any version" {
  raw = "Java 8 Update {each("9223372036854775807", "99999999999999999999")}"
  expect java_install(raw, "8.0.10").version_label() == "8.0.10"
}

test "Windows' style is the release, even with -ea after it" {
  expect java_install("Java 8 Update 381", "8.0.3810-ea").version_label() == "8.0.381"
}

test "Java from Windows is judged, grouped and ordered with Java from Linux" {
  rows = one_machine_each([
    ("Java 8 Update 202 (64-bit)", "8.0.2020.8"),
    ("Java", "1.8.0_202"),
    ("Java 8 Update 51", "8.0.510"),
    ("Java 8 Update 381", "8.0.3810.9"),
    ("Java", "1.8.0_401"),
  ])
  screen = screen_of(java_catalog(), rows, "\r\r")
  expect screen.contains("Machines 5 Flagged 3")
  expect screen.contains("""
    8.0.51 1 1 0 behind, needs 8.0.381
    8.0.202 2 2 0 behind, needs 8.0.381
    8.0.381 1 0 0 supported
    8.0.401 1 0 0 supported
    """)
}

test "a machine counts under its oldest Java update, and shows both as reported" {
  rows = [
    row("pc1", "Oslo", 1, "Java 8 Update 401", "8.0.4010.10"),
    row("pc1", "Oslo", 1, "JAVA(TM) 8 UPDATE 40", "8.0.400"),
  ]
  expect screen_of(java_catalog(), rows, "\r\r").contains("""
    Version Machines Behind Unreadable
    8.0.40 1 1 0 behind, needs 8.0.381
    ─
    """)
  inventory = screen_of(java_catalog(), rows, "\r\r\r\r\r")
  expect inventory.contains("2026-03-01: flagged")
  expect inventory.contains("""
    JAVA(TM) 8 UPDATE 40 Java 8.0.400 8.0.381 behind
    Java 8 Update 401 Java 8.0.4010.10 8.0.381 supported
    """)
}

test "a version stands as reported unless it's ten times the name's update" {
  rows = one_machine_each([
    ("Java", "8.0.510"),
    ("Java 8 Update 202", "8.0.401"),
    ("Java 8 Update 202", ""),
  ])
  expect screen_of(java_catalog(), rows, "\r\r").contains("""
    8.0.401 1 0 0 supported
    8.0.510 1 0 0 supported
    unreadable 1 0 1 unreadable
    """)
}

test "of two updates in a name, the one that fits the version counts" {
  name = "Java 7 Update 80 / 8 Update 202"
  rows = one_machine_each([(name, "7.0.800"), (name, "8.0.2020.8")])
  expect screen_of(java_catalog(), rows, "\r\r").contains("""
    7.0.80 1 1 0 behind, needs 8.0.381
    8.0.202 1 1 0 behind, needs 8.0.381
    """)
}
