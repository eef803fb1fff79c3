import ./fixtures { catalog_with, product }

fn java_install(raw: Str, written: Str, oldest: Str = "8u381") -> Install {
  known = catalog_with(product("Oracle", "Java", oldest))
  Install.new(Frozen.of(Naming.of(raw, known)), written)
}

// These are the releases of Java that are also written like 1.8.0_202.
type Major = Int where 5 <= it <= 8

test "however a Java update is reported, its own number gives its version and verdict" (
  major: Major,
  update: u16,
  build: u8,
  needed: u16,
) {
  for (raw, written) in [
    ("Java", "1.{major}.0_{update}"),
    ("Java", "{major}u{update}"),
    ("Java {major} Update {update}", "{major}.0.{update}"),
    ("Java {major} Update {update}", "1.{major}.0_{update}"),
    ("Java {major} Update {update}", "{major}.0.{update}0"),
    ("Java {major} Update {update} (64-bit)", "{major}.0.{update}0.{build}"),
    ("JAVA™ {major}  ＵＰＤＡＴＥ 0{update} - de-de", "v{major}, 0, {update}0, {build}"),
    ("Oracle Java v{major} (Update {update})", "{major}.0.{update}0-ea-b{build}"),
  ] {
    found = java_install(raw, written, "{major}u{needed}")
    expect found.version == Version.read("{major}.0.{update}")
    expect found.standing == if update < needed { :behind } else { :supported }
  }
}

test "a name changes no other version" {
  (major, minor, third) = (each(7, 8, 18), each(0, 1), each(0, 4, 40, 401, 400, 410, 4000))
  written = "{major}.{minor}.{third}.9"
  expected = if (major, minor, third) == (8, 0, 400) { "8.0.40" } else { written }
  expect java_install("Java 8 Update 40", written).version_label() == expected
  for raw in ["Java", "Java 8", "Java 8u40", "Java 8 40", "Java Update 40", "Java 8.1 Update 40"] {
    expect java_install(raw, written).version_label() == written
  }
}

test "Java's other styles aren't taken for Windows'" {
  expect java_install("Java 8 Update 40", each("8u400", "1.8.0_400")).version_label() == "8.0.400"
}

test "a name doesn't make a list of versions readable" {
  expect java_install("Java 8 Update 401", "8.0.4010, 8.0.400").standing is :unreadable
}

test "an update can be too large for any version" {
  raw = "Java 8 Update {each("9223372036854775807", "99999999999999999999")}"
  expect java_install(raw, "8.0.10").version_label() == "8.0.10"
}

test "a patched Java isn't flagged for its build, or for the supported version's" {
  expect java_install("Java", "1.8.0.402.b06-2.el9").standing == :supported
  expect java_install("Java", "8u381", oldest: "1.8.0_381-b09").standing == :supported
  expect java_install("Java", "1.8.0_402-b06").version_label() == "8.0.402"
}
