// The words in a program's name that don't say which product it is. Case, accents and punctuation
// don't matter here.
import unicode
import ./letters { with_plain_numbers }

pub type Kind = language | edition | architecture | version

pub const languages: List<Text> = [
  "English",
  "English (US)",
  "English (UK)",
  "English (United States)",
  "English (United Kingdom)",
  "Englisch",
  "Anglais",
  "Inglés",
  "Inglese",
  "英語",
  "英語版",
  "German",
  "Deutsch",
  "Deutsche",
  "French",
  "Français",
  "Française",
  "Spanish",
  "Español",
  "Española",
  "Italian",
  "Italiano",
  "Italiana",
  "Portuguese",
  "Portuguese (Brazil)",
  "Português",
  "Português (Brasil)",
  "Português (Portugal)",
  "Dutch",
  "Nederlands",
  "Polish",
  "Polski",
  "Polska",
  "Czech",
  "Čeština",
  "Česky",
  "Swedish",
  "Svenska",
  "Danish",
  "Dansk",
  "Norwegian",
  "Norsk",
  "Finnish",
  "Suomi",
  "Hungarian",
  "Magyar",
  "Romanian",
  "Română",
  "Greek",
  "Ελληνικά",
  "Turkish",
  "Türkçe",
  "Russian",
  "Русский",
  "Русская",
  "Ukrainian",
  "Українська",
  "Arabic",
  "العربية",
  "Hebrew",
  "עברית",
  "Hindi",
  "हिन्दी",
  "Thai",
  "ไทย",
  "Vietnamese",
  "Tiếng Việt",
  "Indonesian",
  "Bahasa Indonesia",
  "Japanese",
  "日本語",
  "日本語版",
  "Korean",
  "한국어",
  "한국어판",
  "Chinese",
  "Chinese (Simplified)",
  "Chinese (Traditional)",
  "Simplified Chinese",
  "Traditional Chinese",
  "中文",
  "中文版",
  "简体中文",
  "简体中文版",
  "繁體中文",
  "繁體中文版",
  "Multilingual",
  "Multilanguage",
  "MUI",
]

// The first half of one of these is noise by itself too, but only at the end of a name, since "de"
// and "it" are also words.
pub const locales: List<Text> = [
  "ar-SA", "cs-CZ", "da-DK", "de-AT", "de-CH", "de-DE", "el-GR", "en-AU", "en-CA", "en-GB", "en-IN",
  "en-US", "es-AR", "es-ES", "es-MX", "fi-FI", "fr-BE", "fr-CA", "fr-CH", "fr-FR", "he-IL", "hi-IN",
  "hu-HU", "id-ID", "it-IT", "ja-JP", "ko-KR", "nb-NO", "nl-BE", "nl-NL", "pl-PL", "pt-BR", "pt-PT",
  "ro-RO", "ru-RU", "sv-SE", "th-TH", "tr-TR", "uk-UA", "vi-VN", "zh-CN", "zh-HK", "zh-TW",
]

// Half of one of these isn't noise by itself, since AutoCAD LT isn't AutoCAD.
pub const paired_locales: List<Text> = [
  "bg-BG", "et-EE", "hr-HR", "lt-LT", "lv-LV", "sk-SK", "sl-SI",
]

// Each list has the names of one edition.
pub const editions: List<List<Text>> = [
  [
    "Professional", "Pro", "Professionnel", "Professionnelle", "Profesional", "Profissional",
    "Professionale", "Профессиональная", "专业版",
  ],
  [
    "Professional Plus", "Pro Plus", "ProPlus", "Professionnel Plus", "Profesional Plus",
    "专业增强版",
  ],
  ["Standard", "Std", "Estándar", "Padrão", "Стандартная", "标准版"],
  ["Enterprise", "for Enterprise", "Entreprise", "Empresarial", "Корпоративная", "企业版"],
  ["Home", "Famille", "Hogar", "Домашняя", "家庭版"],
  ["Home and Business", "Home & Business"],
  ["Home and Student", "Home & Student"],
  ["Free", "Gratis", "Gratuit", "Gratuite", "Kostenlos", "免费版"],
  ["Trial", "Evaluation", "Testversion", "体験版"],
  ["ESR", "LTS", "LTSC"],
  ["Business"],
  ["Community"],
  ["Education"],
  ["Personal"],
  ["Portable"],
  ["Premium"],
  ["Ultimate"],
]

// These come beside an edition's name, and don't say which edition it is.
pub const words_for_edition: List<Text> = [
  "Edition", "Edición", "Edizione", "Edição", "Editie", "Edycja", "Ausgabe", "エディション",
]

// Versions replace these in order, so x86_64 has to come before x86.
pub const architectures: List<Text> = [
  "x86_64", "x86-64", "x86", "x64", "i386", "i686", "amd64", "arm64", "aarch64", "win32", "win64",
]

// One of these after 32 or 64 is an architecture too.
pub const words_for_bit: List<Text> = [
  "bit", "bits", "bitowy", "bitowa", "бит", "разрядная", "ビット", "位", "位元", "비트",
]

// "32/64-bit" can't be listed, since it would match the release in "Studio 32 (64-bit)" too.
pub fn with_one_width(text: Str) -> Text {
  pieces = text.split('/').list()
  var kept = ""
  for at, next in pieces[1..] {
    (before, digits) = unicode.split_suffix_where(pieces[at], unicode.is_digit)
    has_both = before.bytes.last() is some(' ' | '(')
      and with_plain_numbers(digits) == "32"
      and with_plain_numbers(next).starts_with("64")
    kept.add(if has_both { before } else { "{pieces[at]}/" })
  }

  kept + pieces[pieces.size - 1]
}
