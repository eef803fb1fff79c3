import ./fixtures { architecture_suffixes, core_key, in_script, noise_in, scripts }

test "spelling and noise don't change the key" {
  raw = each(
    "Mozilla Firefox",
    "  MOZILLA   firefox ",
    "MozillaFirefox",
    "Mozilla® Firefox™",
    "Mozilla(R) Fire\u{200b}fox(TM)",
    "Ｍｏｚｉｌｌａ　Ｆｉｒｅｆｏｘ",
    "MOZİLLA FİREFOX",
    "mozılla fırefox",
    "Mozilla-Fírefox",
    "Mozilla Firefox (x64 de)",
    "Mozilla Firefox 115.3.1esr (x86_64 pt-BR)",
    "Mozilla Firefox (it) ESR",
    "Mozilla Firefox日本語版（64ビット）",
    "Mozilla Firefox 한국어 64비트",
    "Mozilla Firefox – Édition Professionnelle",
    "Mozilla Firefox, version française",
    "Mozilla Firefox バージョン 3",
    "Mozilla Firefox v3,0,18 (Русская версия)",
  )
  expect core_key(raw) == "mozillafirefox"
}

test "different programs keep different keys" {
  for (a, b) in [
    ("Notepad", "Notepad++"),
    ("Visual C++", "Visual C#"),
    ("Visual Studio", "Visual Studio Code"),
    ("Microsoft Edge 1.3", "Microsoft Edge Update 1.3"),
    ("Java 8", "Java 8 Update"),
    ("Office 2016 German", "Office 2016 Language Pack German"),
    ("Skype", "Skype for Business"),
    ("Paint", "Paint 3D"),
    ("Zip", "7-Zip"),
    ("Architect", "Enterprise Architect"),
    ("Acme Manager", "Acme IT Manager"),
    ("Microsoft App", "Microsoft App-V"),
    ("微信", "企业微信"),
  ] {
    expect core_key(a) != core_key(b)
  }
}

test "the noise is kept as it was written" {
  expect noise_in("Office Professionnel Plus 2019 - fr-fr (64 bits)")
    == "edition=Professionnel Plus version=2019 language=fr-fr architecture=64 bits"
  expect noise_in("Java 8 Update 381") == "version=8 Update 381"
  expect noise_in("微信简体中文版") == "language=简体中文版"
}

expect Name.of("7-Zip 19.00 (x64 edition)").core == "7-Zip"
expect Name.of("Visual C++ 2015 (x64) Redistributable").core == "Visual C++ Redistributable"
expect core_key(" (?) ") == ""

test "only editions and numbers are qualifiers, in any language" {
  expect Set.of<Text>(["Professional", "11", "11.0", "11.0.2"])
    == Name.of("Acrobat 11.0.2 专业版 (x64 zh-CN)").qualifiers()
  expect Name.of("Acrobat Pro").qualifiers() != Name.of("Acrobat Standard").qualifiers()
  expect Name.of("Acrobat Deutsche Ausgabe 64-Bit").qualifiers().is_empty()
}

test "each listed phrase is stripped" {
  for phrase in noise.languages + noise.locales + noise.editions.flatten() + noise.architectures {
    expect core_key("Writer ({phrase})") == "writer"
  }
}

test "noise can be added to any name" (raw: Text) {
  expect core_key("A{raw} (Deutsch) x64") == core_key("A{raw}")
}

test "a name's numbers are those that are version noise" {
  expect Name.of(each("7-Zip (64-bit)", "Paint 3D x86_64", "Writer, version française"))
    .numbers()
    .is_empty()
  expect Name.of("Java 8 Update 21 v22.04lts").numbers().map(number => number.parts.join("."))
    == ["8", "22.4"]
}

test "an update needs whole numbers and can be anywhere, while a number has to be noise" {
  for (raw, numbers, updates) in [
    ("Java 8 Update 202", "8/202", "8/202"),
    ("Java 8.1 Update 2", "8.1/2", ""),
    ("Java 8 Update v202", "8/202", ""),
    ("Java 8 Update 99999999999999999999", "8/99999999999999999999", ""),
    ("Java 8 Update Helper", "8/", ""),
    ("8 Update 202 Runtime", "202/", "8/202"),
    ("Java 7 Update 8 Update 202", "7/8 202/", "7/8 8/202"),
  ] {
    name = Name.of(raw)
    as_numbers = name.numbers().map(one => "{one.parts.join(".")}/{one.update.join(".")}")
    as_updates = name.updates.map(one => "{one.major}/{one.number}")
    expect (raw, as_numbers.join(" "), as_updates.join(" ")) == (raw, numbers, updates)
  }
}

test "a name is split alike in each script's digits and point" (picks: List<u8>) {
  pieces = [
    " ", ".", ",", "_", "u", " v", "0", "7", " 3.12", " 2021", "esr", " Update ", " 8 Update 202",
    "-Zip", " (x86_64 sk)", " 64-bit", " (32/64-bit)", " 32/64 bits", "版",
  ]
  raw = "Writer" + picks.first_items(8).map(pick => pieces[pick % pieces.size]).join("")
  plain = Name.of(raw)
  for script in scripts {
    name = Name.of(in_script(raw, script))
    expect (script, name.key, name.numbers(), name.qualifiers(), name.updates)
      == (script, plain.key, plain.numbers(), plain.qualifiers(), plain.updates)
  }
}

test "an architecture is noise in a name, as it is in a version" {
  for suffix in architecture_suffixes {
    name = Name.of("Writer{suffix}")
    expect (suffix, name.key, name.numbers().size) == (suffix, "writer", 0)
  }
}

test "a trademark sign is noise in any case and width" {
  sign = each("™", "®", "©", "℠", "(TM)", "(Tm)", "(tm)", "(R)", "(r)")
  for written in [sign, full_width(sign)] {
    expect core_key("Java{written} Runtime") == "javaruntime"
  }
}

fn full_width(text: Str) -> Text {
  var wide = ""
  for char in text.chars {
    code = if char is '!'..='~' { Int(char) + 0xfee0 } else { Int(char) }
    wide.push_char(Char.of(u32(code)) else panic("not a character"))
  }

  wide
}

test "a name with thousands of dots doesn't fill the memory" {
  raw = "Firefox {"1.".repeat(2000)}1"
  expect qualifier_bytes(raw) <= 40 * raw.size
}

fn qualifier_bytes(raw: Str) -> Int {
  Name.of(raw).noise.sum(piece => piece.qualifiers.sum(qualifier => qualifier.size))
}

test "what's kept of a name grows no faster than the name" {
  pieces = ["1", "0", ".", ",", "_", "u", "v", "a", " ", " Pro ", " Update "]
  (first, second) = (pieces[each(0..pieces.size)], pieces[each(0..pieces.size)])
  raw = "Draw 1.{"1{first}{second}".repeat(200)}1"
  expect qualifier_bytes(raw) <= 40 * raw.size
}

test "an architecture takes nothing from the noise beside it" {
  for before in ["32", "64", "86", "1.32", "x86", "x64", "win32", "32-bit"] {
    plain = Name.of("Writer {before}")
    for suffix in architecture_suffixes {
      raw = "Writer {before}{suffix}"
      name = Name.of(raw)
      expect (raw, name.key, name.numbers()) == (raw, plain.key, plain.numbers())
    }
  }
}
