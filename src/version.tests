import ./fixtures { version_alike }
import ./screens { versions_screen }

test "versions are in order" {
  rising = [
    "0.9", "1.1.1", "1.1.1a", "1.1.1k (x64)", "1.1.1w", "1.1.2", "1.9", "1.10", "2.0a1", "2.0 beta",
    "2.0b2", "2.0 beta 10", "2.0-rc1", "2", "2.0 SP1 (64-bit)", "2.0 SP2", "2.0 (9000)", "2.0.1",
    "10",
  ]
  for i, a in rising {
    for j, b in rising {
      expect version_alike(a).is_below(version_alike(b)) == (i < j)
    }
  }
}

test "the first number that differs decides, and a missing one is zero" (a: [u8; 3], b: [u8; 2]) {
  (long, short) = (version_alike("{a[0]}.{a[1]}.{a[2]}"), version_alike("{b[0]},{b[1]}"))
  expect long.is_below(short) == ((a[0], a[1]) < (b[0], b[1]))
  expect short.is_below(long) == ((b[0], b[1], u8(0)) < (a[0], a[1], a[2]))
}

// From the oldest to the newest.
fn all_patches() -> List<Text> {
  letters = "abcdefghijklmnopqrstuvwxyz".char_list()
  [""] + letters.map(letter => "{letter}") + letters.map(letter => "z{letter}")
}

const suffixes: List<Text> = [
  "", "-8.el8", "-15.el8_3", "-99.el9.x86_64", "-1ubuntu2.20", "-0+deb11u5", " SP2", " (26186)",
  "-fips", " x64", " (64-bit)", "+3ea45f1",
]

test "a later patch is newer whatever the suffixes, but never than the next number" (
  numbers: [u8; 3],
  picks: [u8; 2],
) {
  main = "{numbers[0]}.{numbers[1]}.{numbers[2]}"
  sides = picks.map(
    pick => all_patches()
      .map(patch => version_alike("{main}{patch}{suffixes[pick % suffixes.size]}"))
  )
  next = version_alike("{numbers[0]}.{numbers[1]}.{Int(numbers[2]) + 1} alpha")
  for i, a in sides[0] {
    expect a.is_below(next)
    for b in sides[1][i + 1..] { expect a.is_below(b) and not b.is_below(a) }
  }
}

test "a patch adds its letters to a label, and changes nothing else" {
  suffix = each(suffixes + ["-dev", " beta 2", "-rc1"])
  for patch in all_patches() {
    expected = version_alike("1.0.2{suffix}").label().replace("1.0.2", "1.0.2{patch}")
    for written in ["1.0.2{patch}{suffix}", "1:1.0.2{patch.upper_ascii()}{suffix}", expected] {
      expect (written, version_alike(written).label()) == (written, expected)
    }
  }
}

test "the stage decides before the patch" {
  rising = ["1.0.2zz-dev", "1.0.2 beta 9", "1.0.2a beta", "1.0.2zz rc", "1.0.2"].map(version_alike)
  for at in 1..rising.size { expect rising[at - 1].is_below(rising[at]) }
}

test "patches go from a to z and then za to zz, and are shown by their letters" {
  reported = ["1.0.2zh", "1.0.2za", "1.0.2z", "1.0.2u", "1.0.2a", "1.0.2"]
  expect versions_screen("OpenSSL", "1.0.2u", reported).contains("""
    1.0.2 1 1 0 behind, needs 1.0.2u
    1.0.2a 1 1 0 behind, needs 1.0.2u
    1.0.2u 1 0 0 supported
    1.0.2z 1 0 0 supported
    1.0.2za 1 0 0 supported
    1.0.2zh 1 0 0 supported
    """)
  expect versions_screen("OpenSSL", "1.0.2zh", reported).contains("Machines 6 Flagged 5")
}

test "a patch decides before a package's release does" {
  reported = ["1.1.1k-4.el8", "1.1.1g-15.el8_3", "1.1.1g", "1.1.1c-2.el8", "1.1.1-8.el8"]
  expect versions_screen("OpenSSL", "1.1.1g", reported).contains("""
    1.1.1 (8.8) 1 1 0 behind, needs 1.1.1g
    1.1.1c (2.8) 1 1 0 behind, needs 1.1.1g
    1.1.1g 1 0 0 supported
    1.1.1g (15.8.3) 1 0 0 supported
    1.1.1k (4.8) 1 0 0 supported
    """)
}

test "a last zero before a patch doesn't make a second version" {
  expect versions_screen("OpenSSL", "1.1.0h", ["1.1.0g", "1.1g", "1.1.0h"]).contains("""
    Version Machines Behind Unreadable
    1.1g 2 2 0 behind, needs 1.1h
    1.1h 1 0 0 supported
    ─
    """)
}

test "a label reads back as its version, so two versions never share one" (
  numbers: List<u16>,
  stage: Stage,
  pick: u8,
  build: List<u16>,
) {
  original = Version {
    numbers: without_last_zeros(numbers.map(number => Int(number))),
    stage,
    patch: all_patches()[pick % all_patches().size],
    build: without_last_zeros(build.map(number => Int(number))),
  }

  expect version_alike(original.label()) == original
}
