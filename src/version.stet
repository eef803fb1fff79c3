// Reads the many ways of writing a version into one form that can be compared.
import text_search
import unicode
import ./letters { with_plain_numbers, without_invisible }
import ./noise

pub table Stage | label: Str {
  alpha         | " alpha"
  beta          | " beta"
  candidate     | " rc"
  released      | ""
}

// Zeros at the end are dropped, so that 2.1 and 2.1.0 are equal.
type Numbers = List<Int> where it.last() != 0 and it.all(number => number >= 0)

// The letters of OpenSSL's 1.0.2u or 1.0.2zh, if there are any. Their order is the alphabet's.
type Patch = Text where it.bytes is [] | ['a'..='z'] | ['z', 'a'..='z']

// `build` holds the numbers that come after the main ones, as in "2.1 beta 3" or "2.1 SP3".
pub data Version { numbers: Numbers, stage: Stage, patch: Patch, build: Numbers }

// Versions are in the order of their ranks.
pub type Rank = (List<Int>, Int, Text, List<Int>)

pub fn Version.rank(self) -> Rank { (@numbers, Int(@stage), @patch, @build) }

pub fn Version.is_below(self, other: Version) -> Bool {
  // The main numbers decide, then the stage, then the patch, and then the numbers after those.
  claim result
    == if @numbers != other.numbers {
      are_lower(@numbers, other.numbers)
    } else if @stage != other.stage {
      (@stage, other.stage) is (:alpha, _) | (:beta, :candidate) | (_, :released)
    } else if @patch != other.patch {
      place_of(@patch) < place_of(other.patch)
    } else {
      are_lower(@build, other.build)
    }

  @rank() < other.rank()
}

// The first number that differs decides, and a missing one is zero.
spec fn are_lower(a: [Int], b: [Int]) -> Bool {
  opaque
  any at in 0..max(a.size, b.size) {
    number_at(a, at) < number_at(b, at)
      and every earlier in 0..at { number_at(a, earlier) == number_at(b, earlier) }
  }
}

pub spec fn number_at(numbers: [Int], at: Int) -> Int { numbers.get(at) else 0 }

// No patch is 0, a to z are 1 to 26, and za to zz are 27 to 52.
spec fn place_of(patch: Patch) -> Int {
  match patch.bytes {
    [letter] => letter - 'a' + 1
    [_, letter] => 26 + letter - 'a' + 1
    else => 0
  }
}

// Of two different versions exactly one is lower, and no three go round in a circle.
pub proof fn versions_are_in_one_order(a: Version, b: Version, c: Version) {
  claim (a == b) == (not a.is_below(b) and not b.is_below(a))
  claim not (a.is_below(b) and b.is_below(a))
  claim if a.is_below(b) and b.is_below(c) { a.is_below(c) }
}

pub fn Version.label(self) -> Text {
  var numbers: List<Int> = copy @numbers
  numbers.grow_to(2, 0)
  build = if @build.is_empty() { "" } else { " ({dotted(@build)})" }
  "{dotted(numbers)}{@patch}{@stage.label}{build}"
}

fn dotted(numbers: [Int]) -> Text { numbers.map(number => "{number}").join(".") }

pub const words_for_version: List<Text> = [
  "ver", "version", "versione", "versão", "versie", "versjon", "versio", "verze", "verzió",
  "wersja", "sürüm", "версия", "バージョン", "版本", "버전",
].map(word => text_search.fold(word))

// Only Java means 8.0.381 by 1.8.0_381 or 8u381.
pub type Numbering = plain | java

const words_for_java: List<Text> = [
  "java", "jdk", "jre", "temurin", "corretto", "zulu", "liberica", "semeru",
]

// A name's key won't do here, since without its spaces "DJ Remix" has a JRE in it.
pub fn Numbering.of(name: Str) -> Numbering {
  text = folded(name)
  if words_for_java.any(word => text.contains(word)) { :java } else { :plain }
}

// What a program's name means by "8 Update 202".
pub data Update { major: Int, number: Int }

// Returns none unless the text is one version, which starts with a number after any word for
// "version". `updates` are those in the name of the program that has this version.
pub fn Version.read(written: Str, numbering: Numbering, updates: [Update] = []) -> Version? {
  text = in_one_spelling(written)
  (prefix, rest) = unicode.split_prefix_where(text, char => not char.is_digit())
  lead = prefix.trim_chars(ascii_set(" \t.:"))
  if not prefix.is_blank() and lead != "v" and not words_for_version.has(lead) { return none }

  reported = try split_parts(rest)
  is_java = numbering is :java
  windows_update = updates.first_where(update => is_java and is_windows_style(reported, update))
  plain = without_epoch(reported)
  java = if is_java { as_java_update(plain) } else { none }
  parts = java else plain
  last = try last_main_number(parts)
  if has_another_version(parts[last..]) { return none }
  if windows_update is some(update) {
    numbers = without_last_zeros([update.major, 0, update.number])
    return Version { numbers, stage: :released, patch: "", build: [] }
  }

  (main, tail) = (parts[..=last], parts[last + 1..])
  numbers = without_last_zeros(main.map(part => part.number))
  (patch, suffix) = split_patch(parts[last..])

  // A Java update's build isn't a beta, and neither it nor a package's release breaks a tie.
  if java is not none and main.size == 3 and not tail.is_empty() and starts_java_build(suffix) {
    return Version { numbers, stage: stage_by_word(rest), patch, build: [] }
  }

  Version {
    numbers,
    stage: stage_of(parts[last..], rest),
    patch,
    build: without_last_zeros(build_numbers(suffix, tail)),
  }
}

fn folded(text: Str) -> Text {
  text_search.fold(with_plain_numbers(unicode.nfkc(without_invisible(text))))
}

fn in_one_spelling(written: Str) -> Text {
  var text = folded(written).replace(", ", ",")  // Windows resources write 1.2.3 as "1, 2, 3".
  for architecture in noise.architectures { text = text.replace(architecture, "x64") }
  noise.with_one_width(text)
}

// A number, and the text between it and the next one.
data Part { number: Int, after: Str }

// Returns none if a number is too large to be part of a version.
fn split_parts(text: Str) -> List<Part>? {
  var parts = List<Part>(), rest = text.trim_chars(ascii_set(" \t.,_"))
  while not rest.is_empty() {
    (digits, tail) = unicode.split_prefix_where(rest, char => char.is_digit())
    (after, next) = unicode.split_prefix_where(tail, char => not char.is_digit())
    parts.push(Part { number: try digits.to_int(), after })
    rest = next
  }

  parts
}

// Returns none for what only looks like a version: "64-bit", or a list such as "120.0, 99.0".
fn last_main_number(parts: [Part]) -> Size? {
  first = try parts.first()
  if is_architecture("", first.after) { return none }
  allowed: List<Str> = if first.after == "-" { ["-"] } else { [".", ",", "_"] }
  var last = try parts.find_where(part => not allowed.has(part.after))

  // The dash of "19-64bit" doesn't separate two numbers of the version.
  if parts[last].number is 32 | 64 and is_architecture("", parts[last].after) { last -= 1 }
  separators = parts[..last].map(part => part.after)
  if separators.has(".") and separators.has(",") { none } else { last }
}

// `parts` starts at the last of the main numbers. What's in brackets is always a suffix.
fn has_another_version(parts: [Part]) -> Bool {
  var depth = 0
  for at in 1..parts.size {
    before = parts[at - 1].after
    depth += before.count("(") + before.count("[") - before.count(")") - before.count("]")
    (_, gap) = unicode.split_suffix_where(before, char => char is not ')' | ']')
    first = if has_epoch(parts[at..]) { parts[at + 1] } else { parts[at] }
    if depth <= 0 and starts_version(gap, first.after) { return true }
  }

  false
}

// Whether a number between these texts is like the 99 of "120; 99" or "120.0 and 99.0".
fn starts_version(before: Str, after: Str) -> Bool {
  (separator, lead) = unicode.split_suffix_where(
    before,
    char => char is not ',' | ';' | '/' | '|' | '&' | '\n' | '、',
  )
  if not separator.is_empty() {
    return can_lead_version(lead) and not is_architecture(lead, after)
  }

  // After just a space, a lone number is a build.
  (_, spaced) = before.cut(' ')
  spaced is some(words) and can_lead_version(words) and after is "." | "u"
}

fn can_lead_version(text: Str) -> Bool {
  unicode
    .split_where(text, char => not unicode.is_letter(char))
    .all(word => word is "" | "v" | "and" or words_for_version.has(word))
}

// Windows reports Java 8 Update 202 as 8.0.2020, and may add a build number.
fn is_windows_style(parts: [Part], update: Update) -> Bool {
  parts is [major, Part { number: 0, .. }, tenfold, ..]
    and major.number == update.major
    and update.number.checked_mul(10) == tenfold.number
}

// A Linux package's version can start with an epoch, as in 1:2.39.
fn has_epoch(parts: [Part]) -> Bool { parts is [Part { after: ":", .. }, _, ..] }

fn without_epoch(parts: [Part]) -> [Part] {
  if has_epoch(parts) { parts[1..] } else { parts }
}

// Rewrites 1.8.0_381, 8u381, 8 Update 381 and Red Hat's 1.8.0.381.b09 to start with 8.0.381.
// Returns none for any other style.
fn as_java_update(parts: [Part]) -> List<Part>? {
  match parts {
    [Part { number: major, after: "u" | " update " }, _, ..] =>
      [Part { number: major, after: "." }, Part { number: 0, after: "." }] + parts[1..]
    [Part { number: 1, after: "." }, Part { number: 5..=8, after: "." }, ..]
      if starts_update(parts[2..]) => copy parts[1..]
    else => none
  }
}

// Whether these start like 0_381, or like 0.381.b09. Without its build, Red Hat's style looks
// like an ordinary version.
fn starts_update(parts: [Part]) -> Bool {
  parts is [Part { number: 0, after: "_" }, _, ..]
    or parts is [Part { number: 0, after: "." }, Part { after: ".b" | "-b", .. }, _, ..]
}

// Whether a number after this text is like the 06 of "8u402b06" or "8u402-ea-b06".
fn starts_java_build(before: Str) -> Bool {
  unicode.split_suffix_where(before, unicode.is_letter).1 == "b"
}

// `parts` starts at the last of the main numbers. Returns its patch, and the text after that.
fn split_patch(parts: [Part]) -> (Patch, Str) {
  after = parts[0].after
  (letters, rest) = unicode.split_prefix_where(after, char => char is 'a'..='z')
  is_before_digit = rest.is_empty() and parts.size > 1  // as in 3.0b2 or 9.3p1
  if not is_before_digit and Patch.of(letters) is some(patch) { (patch, rest) } else { ("", after) }
}

// `parts` starts at the last of the main numbers, and `text` is the whole version.
fn stage_of(parts: [Part], text: Str) -> Stage {
  if parts is [Part { after: "a", .. }, _, ..] { return :alpha }
  if parts is [Part { after: "b", .. }, _, ..] { return :beta }
  stage_by_word(text)
}

fn stage_by_word(text: Str) -> Stage {
  latin = unicode
    .split_where(text, char => char is not 'a'..='z' | '0'..='9')
    .filter(token => not is_commit_hash(token))
    .flat_map(token => words_in(token))
  others = unicode.split_where(text, char => char is 'a'..='z' or not unicode.is_letter(char))
  (latin + others).filter_map(stage_named).first() else :released
}

// Git shortens a hash to no fewer than seven digits by default, and may put a g before it.
fn is_commit_hash(token: Str) -> Bool {
  digits = token.trim_prefix("g")
  digits.size >= 7 and digits.bytes.all(byte => byte is '0'..='9' | 'a'..='f')
}

table stage_named(word: Str) -> Stage? {
  "alpha" or "dev" or "nightly" or "snapshot" => :alpha
  "alfa" or "α" or "альфа" or "アルファ" or "アルファ版" or "알파" => :alpha
  "beta" or "pre" or "preview" or "ea"        => :beta
  "β" or "β版" or "бета" or "ベータ" or "ベータ版" or "베타" or "测试版" or "測試版" => :beta
  "rc" or "candidate"                         => :candidate
  else                                        => none
}

// `suffix` is the text after the main numbers and any patch, and `tail` is all that follows it.
fn build_numbers(suffix: Str, tail: [Part]) -> List<Int> {
  var numbers = List<Int>(), before = suffix
  for part in tail {
    if not is_architecture(before, part.after) { numbers.push(part.number) }
    before = part.after
  }

  numbers
}

// Whether a number between these texts is one like the 64 of "x64" or "64-bit".
fn is_architecture(before: Str, after: Str) -> Bool {
  if words_in(before).last() is some("x" | "amd" | "arm" | "win") { return true }
  (_, rest) = unicode.split_prefix_where(after, char => not unicode.is_letter(char))
  noise.words_for_bit.any(
    bit => rest.strip_prefix(bit) is some(more) and more.bytes is not ['a'..='z', ..]
  )
}

fn words_in(text: Str) -> List<Str> {
  unicode.split_where(text, char => char is not 'a'..='z').filter(word => not word.is_empty())
}

fn without_last_zeros(take numbers: List<Int>) -> Numbers {
  while numbers.last() == 0 { _ = numbers.pop() }
  numbers
}
