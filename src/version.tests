import ./fixtures { architecture_suffixes, in_script, scripts, version_of, with_invisible }
import ./noise
import ./numbering { Numbering }

// What isn't in one of Java's styles has to be read alike for every product.
fn read_alike(text: Str) -> Version? {
  found = Numbering.plain.read(text)
  expect (text, Numbering.java.read(text)) == (text, found)
  found
}

fn version(text: Str) -> Version { read_alike(text) else panic("{text} can't be read") }

test "each style of a version has the same label" {
  for (written, label) in [
    ("3.0.18", "3.0.18"),
    (" v3.0.18.0 ", "3.0.18"),
    ("3,0,18", "3.0.18"),
    ("3, 0, 18, 0", "3.0.18"),
    ("3-0-18", "3.0.18"),
    ("3.0.18-2", "3.0.18 (2)"),
    ("3_0_18", "3.0.18"),
    ("Versión 3.00.018.", "3.0.18"),
    ("バージョン ３．０．１８", "3.0.18"),
    ("3.0.18 (x64)", "3.0.18"),
    ("3.0.18 x86_64", "3.0.18"),
    ("3.0.18 64-bit", "3.0.18"),
    ("1:3.0.18", "3.0.18"),
    ("115.3.1esr", "115.3.1"),
    ("19", "19.0"),
    ("0", "0.0"),
    ("5.16 (26186)", "5.16 (26186)"),
    ("120.0b3", "120.0 beta (3)"),
    ("120-Beta.3", "120.0 beta (3)"),
  ] {
    expect version(written).label() == label
  }
}

test "each of Java's styles has the same label" {
  expect version_of(each("8u381", "8 Update 381", "1.8.0_381"), :java).label() == "8.0.381"
}

test "for any other product, an update is a suffix like a service pack" {
  written = each("7", "7.0") + each(" Update 2", "U2", " u2")
  expect version_of(written, :plain) == version("7 SP2")
}

test "a word for version, an epoch or an architecture changes no version" {
  plain = each(
    "3.0.18",
    "19",
    "3-0-18",
    "8u381",
    "8 Update 381",
    "1.8.0_381",
    "1.1.1w",
    "2.0b2",
    "2.0 SP1",
  )
  numbering = each(Numbering.all)
  for prefix in ["", "v", "Version: ", "ver. ", "1:"] {
    for suffix in architecture_suffixes {
      written = "{prefix}{plain}{suffix}"
      expect (written, version_of(written, numbering)) == (written, version_of(plain, numbering))
    }
  }
}

test "a text with two possible readings gets the one that README.md gives" {
  for (written, label) in [
    ("404 Not Found", "404.0"),
    ("120.0 und 99.0", "120.0 (99)"),
    ("120, 99", "120.99"),
    ("252-14.el9", "252.14 (9)"),
    ("2.0-b2", "2.0 (2)"),
    ("2.0 pre-installed", "2.0 beta"),
  ] {
    expect version(written).label() == label
  }
}

test "a version can't start with a dot, which would make .9 the newer 9" {
  expect read_alike(each(".9", " . 9", ":9")) is none
}

test "what isn't a version can't be read" {
  expect read_alike(each("64-bit", "64ビット", "120.0, 99.0")) is none
  expect read_alike(each("", " ", "v", "n/a", "x64", "error 404", "-1", "1.99999999999999999999"))
    is none
}

test "versions are in order" {
  rising = [
    "0.9", "1.1.1", "1.1.1a", "1.1.1k (x64)", "1.1.1w", "1.1.2", "1.9", "1.10", "2.0a1", "2.0 beta",
    "2.0b2", "2.0 beta 10", "2.0-rc1", "2", "2.0 SP1 (64-bit)", "2.0 SP2", "2.0 (9000)", "2.0.1",
    "10",
  ]
  for i, a in rising {
    for j, b in rising { expect version(a).is_below(version(b)) == (i < j) }
  }
}

// From the oldest to the newest.
fn all_patches() -> List<Text> {
  letters = "abcdefghijklmnopqrstuvwxyz".char_list()
  [""] + letters.map(letter => "{letter}") + letters.map(letter => "z{letter}")
}

const suffixes: List<Text> = [
  "", "-8.el8", "-15.el8_3", "-99.el9.x86_64", "-1ubuntu2.20", "-0+deb11u5", " SP2", " (26186)",
  "-fips", " x64", " (64-bit)", "+3ea45f1",
]

test "a later patch is newer whatever the suffixes, but never than the next number" (
  numbers: [u8; 3],
  picks: [u8; 2],
) {
  main = "{numbers[0]}.{numbers[1]}.{numbers[2]}"
  sides = picks.map(
    pick => all_patches().map(patch => version("{main}{patch}{suffixes[pick % suffixes.size]}"))
  )
  next = version("{numbers[0]}.{numbers[1]}.{Int(numbers[2]) + 1} alpha")
  for i, a in sides[0] {
    expect a.is_below(next)
    for b in sides[1][i + 1..] { expect a.is_below(b) and not b.is_below(a) }
  }
}

test "a patch adds its letters to a label, and changes nothing else" {
  suffix = each(suffixes + ["-dev", " beta 2", "-rc1"])
  for patch in all_patches() {
    expected = version("1.0.2{suffix}").label().replace("1.0.2", "1.0.2{patch}")
    for written in ["1.0.2{patch}{suffix}", "1:1.0.2{patch.upper_ascii()}{suffix}", expected] {
      expect (written, version(written).label()) == (written, expected)
    }
  }
}

test "the stage decides before the patch" {
  rising = ["1.0.2zz-dev", "1.0.2 beta 9", "1.0.2a beta", "1.0.2zz rc", "1.0.2"].map(version)
  for at in 1..rising.size { expect rising[at - 1].is_below(rising[at]) }
}

test "letters aren't a patch if they're too many, set apart or before a digit" {
  expect version("1.0.2" + each("ab", "yz", "zaa", "esr", " g", "-g", ".g", "я", "x64")).label()
    == "1.0.2"
  expect version("1.0.2" + each("p2", "z2", "za2")).label() == "1.0.2 (2)"
}

test "each word for a prerelease puts it in its stage" {
  expect version("2.0-{each("alpha", "dev", "Nightly", "SNAPSHOT", "alpha.1")}").stage is :alpha
  expect version("2.0 {each("beta", "pre", "Preview 2", "ea")}").stage is :beta
  expect version("2.0 {each("RC1", "Release Candidate 1")}").stage is :candidate
}

test "only Java's own releases lose their leading 1" {
  minor = each(4, 9)
  expect version("1.{minor}.0_2").label() == "1.{minor}.0.2"
}

test "a b and digits keep their meaning after anything but a Java update" {
  for (written, label) in [
    ("1.4.0.402.b06", "1.4.0.402 (6)"),
    ("1.9.0.402.b06", "1.9.0.402 (6)"),
    ("1.8.1.402.b06", "1.8.1.402 (6)"),
    ("2.8.0.402.b06", "2.8.0.402 (6)"),
    ("1.8.0.402.1.b06", "1.8.0.402.1 (6)"),
    ("1.8.0.402-2.el9", "1.8.0.402 (2.9)"),
    ("1.8.0.402.b", "1.8.0.402"),
    ("1.8.0.4b2", "1.8.0.4 beta (2)"),
    ("8.0.402-b06", "8.0.402 (6)"),
    ("1.8.0_402.1b2", "8.0.402.1 beta (2)"),
    ("8u402-web2", "8.0.402 (2)"),
  ] {
    expect version_of(written, :java).label() == label
  }
}

test "the first number that differs decides, and a missing one is zero" (a: [u8; 3], b: [u8; 2]) {
  (long, short) = (version("{a[0]}.{a[1]}.{a[2]}"), version("{b[0]},{b[1]}"))
  expect long.is_below(short) == ((a[0], a[1]) < (b[0], b[1]))
  expect short.is_below(long) == ((b[0], b[1], u8(0)) < (a[0], a[1], a[2]))
}

test "a label reads back as its version, so two versions never share one" (
  numbers: List<u16>,
  stage: Stage,
  pick: u8,
  build: List<u16>,
) {
  original = Version {
    numbers: without_last_zeros(numbers.map(number => Int(number))),
    stage,
    patch: all_patches()[pick % all_patches().size],
    build: without_last_zeros(build.map(number => Int(number))),
  }

  expect version(original.label()) == original
}

test "any text can be tried" (text: Text) {
  if each(Numbering.all).read("{each("", "1.2")}{text}") is some(found) {
    expect version(found.label()) == found
  }
}

const styles: List<Text> = [
  "120.0", "v99.0.1", "Version 3.1", "115.3esr", "2.0 (x64)", "2.0 (de)", "2.0 64-bit", "2.0 SP1",
  "3.0.18-2", "8u381", "1.8.0_202",
]

test "two versions in one cell are never read as one" {
  between = each(
    ", ",
    " ,",
    ";",
    "; ",
    "/",
    " / ",
    "|",
    " & ",
    "\n",
    "\r\n",
    "、",
    "；",
    " ",
    " + ",
    " and ",
  )
  for first in styles {
    for second in styles {
      written = "{first}{between}{second}"
      expect (written, read_alike(written)) is (_, none)
    }
  }
}

test "whole numbers can be a list too" {
  expect read_alike(each("120; 99", "120/99", "128 ESR, 102 ESR")) is none
}

test "a suffix with numbers or commas of its own doesn't make a list" {
  suffix = each(
    "-0ubuntu0.22.04.1",
    " build 14.2",
    ", build 77",
    " сборка 14.2",
    " beta 1.2",
    " 26186",
    " (14.2)",
    " (64-bit, 2023/10/05)",
    " [1.2; 3]",
    ", 64-bit",
    " x86/x64",
    " 32/64-bit",
    ";",
  )
  expect version("3.1{suffix}").numbers == [3, 1]
}

test "an invisible character changes no version" {
  plain = styles[each(0..styles.size)]
  marked = each(with_invisible(plain))
  for numbering in Numbering.all {
    expect numbering.read(marked) == version_of(plain, numbering)
  }
}

test "a version is the same in each script's digits and point" (numbers: [u16; 3]) {
  plain = "{numbers[0]}.{numbers[1]}.{numbers[2]}"
  for script in scripts {
    expect read_alike(in_script(plain, script)) == version(plain)
  }
}

test "a prerelease is the same in each language" {
  for (english, others) in [
    ("alpha", "Alfa α Альфа アルファ アルファ版 알파"),
    ("beta", "Bêta beta版 β β版 Бета ベータ ベータ版 베타 测试版 測試版"),
  ] {
    for word in others.words() {
      expect (word, version("2.0 {word} 3")) == (word, version("2.0 {english} 3"))
    }
  }
}

test "no language's name makes a prerelease" {
  for language in noise.languages { expect version("2.0 {language}").stage is :released }
}

test "no commit hash changes a stage" (digits: [u8; 5]) {
  plain = each("2.0", "2.0-ea", "2.0-ea1", "2.0-rc1")
  var hash = digits.map(digit => (digit % 16).hex(1)).join("")
  hash.insert(each(0..6), "ea")  // This is the one stage that a hash can spell.
  expect version("{plain}{each("+", "-g", " ")}{hash}").stage == version(plain).stage
}
