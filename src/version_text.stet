// Reads the many ways of writing a version, such as 3.0.18, "v3,0,18" or 1:3.0.18-2, into one form.
import text_search
import unicode
import ./letters { with_plain_numbers, without_invisible }
import ./noise
import ./version { Patch, Stage, Version, without_last_zeros }

pub const words_for_version: List<Text> = [
  "ver", "version", "versione", "versão", "versie", "versjon", "versio", "verze", "verzió",
  "wersja", "sürüm", "версия", "バージョン", "版本", "버전",
].map(word => text_search.fold(word))

// Returns none unless the text is one version, which starts with a number after any word for
// "version".
pub fn read(written: Str) -> Version? {
  text = in_one_spelling(written)
  body = try from_first_number(text)
  parts = try split_parts(body)
  pieces = try Pieces.of(without_epoch(parts), body)
  pieces.version()
}

// A version's text, taken apart. In 1.0.2k-beta3, `main` is 1, 0 and 2, `patch` is "k", `suffix` is
// "-beta", and `tail` has the 3. `body` is all of it, since a word for a stage can be anywhere.
pub data Pieces {
  main: List<Int>,
  patch: Patch = "",
  suffix: Str = "",
  tail: [Part] = [],
  body: Str = "",
}

// Returns none unless the parts are those of just one version.
pub fn Pieces.of(parts: [Part], body: Str) -> Pieces? {
  last = try last_main_number(parts)
  if has_another_version(parts[last..]) { return none }
  main = parts[..=last].map(part => part.number)
  (patch, suffix) = split_patch(parts[last..])
  Pieces { main, patch, suffix, tail: parts[last + 1..], body }
}

pub fn Pieces.version(take self) -> Version {
  stage = @stage()
  build = without_last_zeros(build_numbers(@suffix, @tail))
  Version { numbers: without_last_zeros(@main), stage, patch: @patch, build }
}

pub fn folded(text: Str) -> Text {
  text_search.fold(with_plain_numbers(unicode.nfkc(without_invisible(text))))
}

pub fn in_one_spelling(written: Str) -> Text {
  var text = folded(written).replace(", ", ",")  // Windows resources write 1.2.3 as "1, 2, 3".
  for architecture in noise.architectures { text = text.replace(architecture, "x64") }
  noise.with_one_width(text)
}

// Returns none if anything but a word for "version" comes before that number.
pub fn from_first_number(text: Str) -> Str? {
  (prefix, rest) = unicode.split_prefix_where(text, char => not char.is_digit())
  lead = prefix.trim_chars(ascii_set(" \t.:"))
  if prefix.is_blank() or lead == "v" or words_for_version.has(lead) { rest } else { none }
}

// A number, and the text between it and the next one.
pub data Part { number: Int, after: Str }

// Returns none if a number is too large to be part of a version.
pub fn split_parts(text: Str) -> List<Part>? {
  var parts = List<Part>(), rest = text.trim_chars(ascii_set(" \t.,_"))
  while not rest.is_empty() {
    (digits, tail) = unicode.split_prefix_where(rest, char => char.is_digit())
    (after, next) = unicode.split_prefix_where(tail, char => not char.is_digit())
    parts.push(Part { number: try digits.to_int(), after })
    rest = next
  }

  parts
}

// Returns none for what only looks like a version: "64-bit", or a list such as "120.0, 99.0".
fn last_main_number(parts: [Part]) -> Size? {
  first = try parts.first()
  if is_architecture("", first.after) { return none }
  allowed: List<Str> = if first.after == "-" { ["-"] } else { [".", ",", "_"] }
  var last = try parts.find_where(part => not allowed.has(part.after))

  // The dash of "19-64bit" doesn't separate two numbers of the version.
  if parts[last].number is 32 | 64 and is_architecture("", parts[last].after) { last -= 1 }
  separators = parts[..last].map(part => part.after)
  if separators.has(".") and separators.has(",") { none } else { last }
}

// `parts` starts at the last of the main numbers. What's in brackets is always a suffix.
fn has_another_version(parts: [Part]) -> Bool {
  var depth = 0
  for at in 1..parts.size {
    before = parts[at - 1].after
    depth += before.count("(") + before.count("[") - before.count(")") - before.count("]")
    (_, gap) = unicode.split_suffix_where(before, char => char is not ')' | ']')
    first = if has_epoch(parts[at..]) { parts[at + 1] } else { parts[at] }
    if depth <= 0 and starts_version(gap, first.after) { return true }
  }

  false
}

// Whether a number between these texts is like the 99 of "120; 99" or "120.0 and 99.0".
fn starts_version(before: Str, after: Str) -> Bool {
  (separator, lead) = unicode.split_suffix_where(
    before,
    char => char is not ',' | ';' | '/' | '|' | '&' | '\n' | '、',
  )
  if not separator.is_empty() {
    return can_lead_version(lead) and not is_architecture(lead, after)
  }

  // After just a space, a lone number is a build.
  (_, spaced) = before.cut(' ')
  spaced is some(words) and can_lead_version(words) and after is "." | "u"
}

fn can_lead_version(text: Str) -> Bool {
  unicode
    .split_where(text, char => not unicode.is_letter(char))
    .all(word => word is "" | "v" | "and" or words_for_version.has(word))
}

// A Linux package's version can start with an epoch, as in 1:2.39.
fn has_epoch(parts: [Part]) -> Bool { parts is [Part { after: ":", .. }, _, ..] }

pub fn without_epoch(parts: [Part]) -> [Part] {
  if has_epoch(parts) { parts[1..] } else { parts }
}

// `parts` starts at the last of the main numbers. Returns its patch, and the text after that.
fn split_patch(parts: [Part]) -> (Patch, Str) {
  after = parts[0].after
  (letters, rest) = unicode.split_prefix_where(after, char => char is 'a'..='z')
  is_before_digit = rest.is_empty() and parts.size > 1  // as in 3.0b2 or 9.3p1
  if not is_before_digit and Patch.of(letters) is some(patch) { (patch, rest) } else { ("", after) }
}

// A lone a or b is a stage only between two numbers, as in 2.0b2.
fn Pieces.stage(self) -> Stage {
  match @suffix {
    "a" if not @tail.is_empty() => :alpha
    "b" if not @tail.is_empty() => :beta
    else => stage_by_word(@body)
  }
}

fn stage_by_word(text: Str) -> Stage {
  latin = unicode
    .split_where(text, char => char is not 'a'..='z' | '0'..='9')
    .filter(token => not is_commit_hash(token))
    .flat_map(token => words_in(token))
  others = unicode.split_where(text, char => char is 'a'..='z' or not unicode.is_letter(char))
  (latin + others).filter_map(stage_named).first() else :released
}

// Git shortens a hash to no fewer than seven digits by default, and may put a g before it.
fn is_commit_hash(token: Str) -> Bool {
  digits = token.trim_prefix("g")
  digits.size >= 7 and digits.bytes.all(byte => byte is '0'..='9' | 'a'..='f')
}

table stage_named(word: Str) -> Stage? {
  "alpha" or "dev" or "nightly" or "snapshot" => :alpha
  "alfa" or "α" or "альфа" or "アルファ" or "アルファ版" or "알파" => :alpha
  "beta" or "pre" or "preview" or "ea"        => :beta
  "β" or "β版" or "бета" or "ベータ" or "ベータ版" or "베타" or "测试版" or "測試版" => :beta
  "rc" or "candidate"                         => :candidate
  else                                        => none
}

// `suffix` is the text after the main numbers and any patch, and `tail` is all that follows it.
fn build_numbers(suffix: Str, tail: [Part]) -> List<Int> {
  var numbers = List<Int>(), before = suffix
  for part in tail {
    if not is_architecture(before, part.after) { numbers.push(part.number) }
    before = part.after
  }

  numbers
}

// Whether a number between these texts is one like the 64 of "x64" or "64-bit".
fn is_architecture(before: Str, after: Str) -> Bool {
  if words_in(before).last() is some("x" | "amd" | "arm" | "win") { return true }
  (_, rest) = unicode.split_prefix_where(after, char => not unicode.is_letter(char))
  noise.words_for_bit.any(
    bit => rest.strip_prefix(bit) is some(more) and more.bytes is not ['a'..='z', ..]
  )
}

fn words_in(text: Str) -> List<Str> {
  unicode.split_where(text, char => char is not 'a'..='z').filter(word => not word.is_empty())
}
