// Differences in how a text is typed that don't change what it says.
import unicode

// Two spellings with one key are the same machine, office, publisher or listed product. Case
// doesn't count, but accents do. Unicode's own key misses that Turkish pairs i with İ and ı with I,
// and that Greek capitals are written without their accents.
pub fn name_key(name: Str) -> Text {
  if name.is_ascii() { return unicode.name_key(name) }

  var key = "", letter: Char = ' '
  for char in unicode.nfd(unicode.name_key(without_invisible(name))).replace("ı", "i").chars {
    if unicode.is_letter(char) { letter = char }
    if (letter, char) is not ('i', '\u{307}') | ('α'..='ω', '\u{301}') { key.push_char(char) }
  }

  key
}

pub fn without_invisible(text: Str) -> Text {
  unicode.split_where(text, unicode.is_default_ignorable).join("")
}
