// Differences in how a text is typed that don't change what it says.
import text_search
import unicode

// Two spellings with one key are the same machine, publisher or listed product. Case doesn't count,
// but accents do. Unicode's own key misses that Turkish pairs i with İ and ı with I, and that Greek
// capitals are written without their accents.
pub fn name_key(name: Str) -> Text {
  if name.is_ascii() { return unicode.name_key(name) }

  var key = "", letter: Char = ' '
  for char in unicode.nfd(unicode.name_key(without_invisible(name))).replace("ı", "i").chars {
    if unicode.is_letter(char) { letter = char }
    if (letter, char) is not ('i', '\u{307}') | ('α'..='ω', '\u{301}') { key.push_char(char) }
  }

  key
}

// Like name_key, but all spaces are alike, and accents on Latin letters don't count. In other
// scripts a mark can make another letter, as it does in й and ガ.
pub fn office_key(office: Str) -> Text {
  var key = "", is_latin = false
  for char in name_key(single_spaced(office)).chars {
    if unicode.category(char) is :nonspacing_mark {
      if not is_latin { key.push_char(char) }
    } else {
      is_latin = unicode.script(char) is :latin
      key.push_char(if is_latin { without_stroke(char) } else { char })
    }
  }

  key
}

// Unicode doesn't split ł or ø into a letter and a mark. A letter that folds to two, like æ, stays.
fn without_stroke(letter: Char) -> Char {
  if text_search.fold("{letter}").char_list() is [plain] { plain } else { letter }
}

// Writes every script's digits as 0 to 9, and its point as a dot.
pub fn with_plain_numbers(text: Str) -> Text {
  if text.is_ascii() { return text }

  var plain = ""
  for char in text.chars { plain.push_char(plain_numeral(char)) }
  plain
}

pub fn plain_numeral(char: Char) -> Char {
  if unicode.digit_value(char) is some(value) { return Char("0123456789"[value]) }
  if char is '。' | '｡' | '．' | '\u{66b}' { '.' } else { char }  // Chinese, Japanese and Arabic
}

// Any kind of space, or a run of them, becomes one ordinary space.
pub fn single_spaced(text: Str) -> Text {
  unicode.words(text).filter(word => not is_blank(word)).join(" ")
}

// Str.is_blank misses some invisible characters, such as direction marks.
pub fn is_blank(text: Str) -> Bool {
  if text.bytes is ['!'..='~', ..] { return false }  // This is quicker, and settles most cells.
  unicode.trim_where(text, char => char.is_space() or unicode.is_default_ignorable(char)).is_empty()
}

// Two raw names are one if this is the same. A mark at either end can have kept a space from being
// trimmed.
pub fn visible_part(raw: Str) -> Text { unicode.trim(without_invisible(raw)) }

pub fn without_invisible(text: Str) -> Text {
  if text.is_ascii() { return text }
  unicode.split_where(text, unicode.is_default_ignorable).join("")
}
