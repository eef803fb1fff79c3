import ./fixtures { catalog_of, core_key, noise_in, product, row, survey_of }
import ./names { Name }

test "any two Latin letters between an architecture and a closing bracket are a language" {
  letters = "abcdefghijklmnopqrstuvwxyz".char_list()
  for first in letters {
    for second in letters {
      for language in ["{first}{second}", "{first}{second}-CL", "ES-{first}{second}"] {
        raw = "Writer (x64 {language})"
        expect (core_key(raw), noise_in(raw)) == ("writer", "architecture=x64 language={language}")
      }
    }
  }
}

test "an unlisted language can follow any architecture, in any bracket, anywhere in a name" {
  (open, close) = each(("(", ")"), ("[", " ]"), ("（", "）"), ("【", "】"))
  for architecture in noise.architectures + ["64-bit", "32 bits,", "64位"] {
    for language in ["sk", "SK", "es-CL", "es\u{2011}cl"] {
      raw = "Writer 2 {open}{architecture} {language}{close} Helper"
      expect (raw, core_key(raw)) == (raw, "writerhelper")
    }
  }
}

test "unlisted letters stay in the name, unless they're written like the sk of (x64 sk)" {
  for (suffix, kept) in [
    ("(sk)", "sk"),
    ("- es-CL", "escl"),
    ("x64 sk", "sk"),
    ("(sk x64)", "sk"),
    ("(x64) (LT)", "lt"),
    ("(x64 (LT))", "lt"),
    ("(x64 Pro sk)", "sk"),
    ("(x64 sk Pro)", "sk"),
    ("(x64 R)", "r"),
    ("(x64 SDK)", "sdk"),
    ("(x64 3D)", "3d"),
    ("(x64 C#)", "c#"),
    ("(x64 ß)", "ss"),
    ("(x64 ру)", "ру"),
    ("(x64 LT sk)", "ltsk"),
    ("(x64 LT - sk)", "ltsk"),
    ("(x64 sr-Latn)", "srlatn"),
    ("(x64 ab-cd-ef)", "abcdef"),
  ] {
    expect (suffix, core_key("Writer {suffix}")) == (suffix, "writer{kept}")
  }
}

// Neither half of one of these is a language by itself.
const whole_only_locales: List<Text> = [
  "sk-SK", "sl-SI", "hr-HR", "bg-BG", "et-EE", "lt-LT", "lv-LV",
]

test "a locale that only counts whole is a language wherever de-DE is" (
  before: List<u8>,
  after: List<u8>,
) {
  pieces = [" Helper", " 2021", " Pro", " x64", " (", ")", " -", " IT", " LT", " Deutsch", "版"]
  start = "Writer" + before.first_items(4).map(pick => pieces[pick % pieces.size]).join("")
  end = after.first_items(4).map(pick => pieces[pick % pieces.size]).join("")
  german = Name.of("{start} de-DE{end}")
  for locale in whole_only_locales {
    respelled = ["_", " ", "–"].map(joint => locale.replace("-", joint))
    for written in respelled + [locale, locale.lower_ascii(), locale.upper_ascii()] {
      name = Name.of("{start} {written}{end}")
      expect (written, name.key, name.core) == (written, german.key, german.core)
      expect name.noise.any(piece => piece.kind is :language and piece.written == written)
    }
  }
}

test "a language never takes the last word of a product's name with it" {
  for locale in whole_only_locales {
    (language, _) = locale.cut('-')
    for half in locale.split('-') {
      listed = "Acme {half.upper_ascii()}"
      expect core_key(listed) == "acme{half.lower_ascii()}"
      for suffix in [" {locale}", " - {locale}", "({locale})", " (x64 {language})", " (de)"] {
        expect (suffix, Name.of("{listed}{suffix}").core) == (suffix, listed)
      }

      // Half of a locale isn't a language here, and mustn't pair up with the word before it.
      for suffix in [" {language}", " - {language}", " ({language})", "({language})"] {
        expect core_key("{listed}{suffix}") == "{core_key(listed)}{language}"
      }
    }
  }
}

test "a word that's written as a language is one, whatever was meant" {
  expect core_key("Acme IT") == "acme"
  expect core_key("Acme IT (it) Manager") == "acmemanager"
  expect core_key("AutoCAD (x64 LT)") == "autocad"
}

test "Slovak and Lithuanian programs are judged, but AutoCAD LT isn't AutoCAD" {
  known = catalog_of([
    product("Microsoft", "Office 2021", "16.0.14332"),
    product("Autodesk", "AutoCAD", "24"),
  ])
  for (raw, written, expected) in [
    ("Microsoft Office Professional Plus 2021 - sk-sk", "16.0.1", "Office 2021"),
    ("AutoCAD - lt-LT", "20", "AutoCAD"),
    ("AutoCAD LT", "20", "unknown"),
    ("AutoCAD LT (x64)", "20", "unknown"),
    ("AutoCAD LT (x64 lt)", "20", "unknown"),
  ] {
    computer = survey_of([row("pc1", "Oslo", 1, raw, written)], known).machines[0]
    found = computer.holdings[0].counted.naming.product()?.name else "unknown"
    expect (raw, found, computer.is_flagged()) == (raw, expected, expected != "unknown")
  }
}
