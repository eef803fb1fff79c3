// The four ways in which a program's name can have a language. The more easily one could be a word
// of the product's own name, the more exactly it has to be written.
// - A listed name or locale, such as "Deutsch" or "de-DE", counts with any punctuation.
// - A paired locale, such as "lt-LT", has to have its halves joined.
// - Any two Latin letters count between an architecture and a closing bracket, as in "(x64 sk)".
// - A listed locale's first half counts at the end of the name, as in "Firefox (de) ESR".
import unicode
import ./name_words { Word, gap_before, phrase_key, split_words }
import ./noise

// These are looked up along with the other kinds of noise, so that the longest phrase wins.
pub const listed: List<Text> = noise.languages + noise.locales

// If the punctuation makes a language of the words from `start` on, returns where that ends.
pub fn end_of_punctuated(
  text: Str,
  words: [Word],
  start: Size,
  follows_architecture: Bool,
) -> Size? {
  if follows_architecture and end_of_bracketed(text, words, start) is some(end) { return end }
  end_of_paired_locale(text, words, start)
}

// Accepts the end of "(x64 sk)" or "(x86 es-CL)", but not of "(x64) (LT)".
fn end_of_bracketed(text: Str, words: [Word], start: Size) -> Size? {
  if gap_before(text, words, start).char_list().any(is_bracket) { return none }
  end = start + if is_hyphen(gap_before(text, words, start + 1)) { 2 } else { 1 }
  halves = try words.slice(start, end)
  is_closed = gap_before(text, words, end).trim().char_list() is [next, ..]
    and unicode.category(next) is :close_punctuation
  if not is_closed or not halves.all(half => is_two_latin_letters(text[half.start..half.end])) {
    return none
  }

  end
}

fn is_bracket(char: Char) -> Bool {
  unicode.category(char) is :open_punctuation | :close_punctuation
}

fn is_two_latin_letters(word: Str) -> Bool {
  word.char_count() == 2 and word.char_list().all(char => unicode.script(char) is :latin)
}

// The halves have to be written as a pair, or "AutoCAD LT (lt)" would lose its LT.
fn end_of_paired_locale(text: Str, words: [Word], start: Size) -> Size? {
  [first, second, ..] = words[start..] else return none
  locale = try paired_locales.get(phrase_key(words[start..start + 2]))
  gap = gap_before(text, words, start + 1)
  if is_hyphen(gap) or gap == "_" or text[first.start..second.end] == locale.replace("-", " ") {
    return start + 2
  }

  none
}

fn is_hyphen(gap: Str) -> Bool {
  gap.char_list() is [only] and unicode.category(only) is :dash_punctuation
}

const paired_locales =
  Map.of(noise.paired_locales, locale => (phrase_key(split_words(locale)), locale))

// It's a language only if all that follows it is noise, since "de" and "it" are also words.
pub fn is_code(word: Word) -> Bool { codes.has(word.folded) }

const codes = Set.of(noise.locales.map(locale => split_words(locale)[0].folded))
