import ./fixtures {
  architecture_suffixes, catalog_with, in_script, machine_with, product, read_alike, scripts,
  verdict, version_alike, version_of, with_invisible,
}
import ./numbering { Numbering }
import ./screens { versions_screen }

test "each style of a version has the same label" {
  for (written, label) in [
    ("3.0.18", "3.0.18"),
    (" v3.0.18.0 ", "3.0.18"),
    ("3,0,18", "3.0.18"),
    ("3, 0, 18, 0", "3.0.18"),
    ("3-0-18", "3.0.18"),
    ("3.0.18-2", "3.0.18 (2)"),
    ("3_0_18", "3.0.18"),
    ("Versión 3.00.018.", "3.0.18"),
    ("バージョン ３．０．１８", "3.0.18"),
    ("3.0.18 (x64)", "3.0.18"),
    ("3.0.18 x86_64", "3.0.18"),
    ("3.0.18 64-bit", "3.0.18"),
    ("1:3.0.18", "3.0.18"),
    ("115.3.1esr", "115.3.1"),
    ("19", "19.0"),
    ("0", "0.0"),
    ("5.16 (26186)", "5.16 (26186)"),
    ("120.0b3", "120.0 beta (3)"),
    ("120-Beta.3", "120.0 beta (3)"),
  ] {
    expect version_alike(written).label() == label
  }
}

test "a word for version, an epoch or an architecture changes no version" {
  plain = each(
    "3.0.18",
    "19",
    "3-0-18",
    "8u381",
    "8 Update 381",
    "1.8.0_381",
    "1.1.1w",
    "2.0b2",
    "2.0 SP1",
  )
  numbering = each(Numbering.all)
  for prefix in ["", "v", "Version: ", "ver. ", "1:"] {
    for suffix in architecture_suffixes {
      written = "{prefix}{plain}{suffix}"
      expect (written, version_of(written, numbering)) == (written, version_of(plain, numbering))
    }
  }
}

test "a version is the same in each script's digits and point" (numbers: [u16; 3]) {
  plain = "{numbers[0]}.{numbers[1]}.{numbers[2]}"
  for script in scripts {
    expect read_alike(in_script(plain, script)) == version_alike(plain)
  }
}

const styles: List<Text> = [
  "120.0", "v99.0.1", "Version 3.1", "115.3esr", "2.0 (x64)", "2.0 (de)", "2.0 64-bit", "2.0 SP1",
  "3.0.18-2", "8u381", "1.8.0_202",
]

test "an invisible character changes no version" {
  plain = styles[each(0..styles.size)]
  marked = each(with_invisible(plain))
  for numbering in Numbering.all {
    expect numbering.read(marked) == version_of(plain, numbering)
  }
}

test "any text can be tried" (text: Text) {
  if each(Numbering.all).read("{each("", "1.2")}{text}") is some(found) {
    expect version_alike(found.label()) == found
  }
}

test "a version can't start with a dot, which would make .9 the newer 9" {
  expect read_alike(each(".9", " . 9", ":9")) is none
}

test "what isn't a version can't be read" {
  expect read_alike(each("64-bit", "64ビット", "120.0, 99.0")) is none
  expect read_alike(each("", " ", "v", "n/a", "x64", "error 404", "-1", "1.99999999999999999999"))
    is none
}

test "two versions in one cell are never read as one" {
  between = each(
    ", ",
    " ,",
    ";",
    "; ",
    "/",
    " / ",
    "|",
    " & ",
    "\n",
    "\r\n",
    "、",
    "；",
    " ",
    " + ",
    " and ",
  )
  for first in styles {
    for second in styles {
      written = "{first}{between}{second}"
      expect (written, read_alike(written)) is (_, none)
    }
  }
}

test "whole numbers can be a list too" {
  expect read_alike(each("120; 99", "120/99", "128 ESR, 102 ESR")) is none
}

test "a suffix with numbers or commas of its own doesn't make a list" {
  suffix = each(
    "-0ubuntu0.22.04.1",
    " build 14.2",
    ", build 77",
    " сборка 14.2",
    " beta 1.2",
    " 26186",
    " (14.2)",
    " (64-bit, 2023/10/05)",
    " [1.2; 3]",
    ", 64-bit",
    " x86/x64",
    " 32/64-bit",
    ";",
  )
  expect version_alike("3.1{suffix}").numbers == [3, 1]
}

test "a cell that lists a new version and an old one isn't supported" {
  expect machine_with([("Firefox", "120.0; 99.0")]).holdings[0].standing() == :unreadable
}

test "letters aren't a patch if they're too many, set apart or before a digit" {
  expect version_alike("1.0.2" + each("ab", "yz", "zaa", "esr", " g", "-g", ".g", "я", "x64"))
      .label()
    == "1.0.2"
  expect version_alike("1.0.2" + each("p2", "z2", "za2")).label() == "1.0.2 (2)"
}

test "a letter with a digit after it isn't a patch" {
  expect versions_screen("OpenSSH", "9.3p2", ["9.3p1"])
    .contains("\n9.3 (1) 1 1 0 behind, needs 9.3 (2)\n")
  expect versions_screen("Firefox", "115", ["115.0b2"])
    .contains("\n115.0 beta (2) 1 1 0 behind, needs 115.0\n")
}

test "each word for a prerelease puts it in its stage" {
  expect version_alike("2.0-{each("alpha", "dev", "Nightly", "SNAPSHOT", "alpha.1")}").stage
    is :alpha
  expect version_alike("2.0 {each("beta", "pre", "Preview 2", "ea")}").stage is :beta
  expect version_alike("2.0 {each("RC1", "Release Candidate 1")}").stage is :candidate
}

test "a prerelease is the same in each language" {
  for (english, others) in [
    ("alpha", "Alfa α Альфа アルファ アルファ版 알파"),
    ("beta", "Bêta beta版 β β版 Бета ベータ ベータ版 베타 测试版 測試版"),
  ] {
    for word in others.words() {
      expect (word, version_alike("2.0 {word} 3")) == (word, version_alike("2.0 {english} 3"))
    }
  }
}

test "a beta of the supported version is behind in Russian and Japanese too" {
  expect machine_with([("Firefox", each("115.0 бета 2", "115.0 ベータ版"))]).is_flagged()
}

test "no language's name makes a prerelease" {
  for language in noise.languages { expect version_alike("2.0 {language}").stage is :released }
}

test "no commit hash changes a stage" (digits: [u8; 5]) {
  plain = each("2.0", "2.0-ea", "2.0-ea1", "2.0-rc1")
  var hash = digits.map(digit => (digit % 16).hex(1)).join("")
  hash.insert(each(0..6), "ea")  // This is the one stage that a hash can spell.
  expect version_alike("{plain}{each("+", "-g", " ")}{hash}").stage == version_alike(plain).stage
}

test "a commit's hash doesn't put the supported version behind" {
  expect not machine_with([("Firefox", "115.0+3ea45f1")]).is_flagged()
}

test "a text with two possible readings gets the one that README.md gives" {
  for (written, label) in [
    ("404 Not Found", "404.0"),
    ("120.0 und 99.0", "120.0 (99)"),
    ("120, 99", "120.99"),
    ("252-14.el9", "252.14 (9)"),
    ("2.0-b2", "2.0 (2)"),
    ("2.0 pre-installed", "2.0 beta"),
  ] {
    expect version_alike(written).label() == label
  }
}

test "the versions that README.md's limits give aren't flagged" {
  (name, oldest, reported) = each(
    ("Firefox", "115", "115.0~b2|115.0-M1|115.0.CR1|115.0-prerelease|115.0-canary.3"),
    ("Firefox", "115", "115.0 Early Access|120.0\t99.0|120.0\r99.0|99.0 - 2022/04/05"),
    ("Server", "2019 SP2", "2019 Build 1500"),
    ("Zoom", "5.17.1 (28914)", "5.17.1.100"),
    ("OpenSSL", "1.1.1g", "1.1.1_1"),
    ("Corretto", "8u381", "8.0.2020.8|8.202.08.1"),
  )
  known = catalog_with(product("Acme", name, oldest))
  for written in reported.split('|') { expect verdict(known, name, written) == (name, false) }
}
