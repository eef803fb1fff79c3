// When two spellings are the same machine, office, publisher or listed product.
import unicode

// Case doesn't count, but accents do. Unicode's own key misses that Turkish pairs i with İ and ı
// with I, and that Greek capitals are written without their accents.
pub fn name_key(name: Str) -> Text {
  if name.is_ascii() { return unicode.name_key(name) }

  var key = "", letter: Char = ' '
  for char in unicode.nfd(unicode.name_key(name)).replace("ı", "i").chars {
    if unicode.is_letter(char) { letter = char }
    if (letter, char) is not ('i', '\u{307}') | ('α'..='ω', '\u{301}') { key.push_char(char) }
  }

  key
}
