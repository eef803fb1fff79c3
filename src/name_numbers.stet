// The numbers in a program's name, such as the 3.12 of "Python 3.12", or "8 Update 202".
import unicode
import ./name_words { Word, is_between_parts }

// A number that's version noise. Each part is digits without leading zeros, kept as text since it
// can be any length. In "8 Update 202" the number is 8, and `update` holds the 202.
pub data Number { parts: List<Text>, update: List<Text> }

pub fn Number.agrees_with(self, other: Number) -> Bool {
  claim result
    == every at in 0..min(@parts.size, other.parts.size) { @parts[at] == other.parts[at] }

  start_alike(@parts, other.parts)
}

// A reason quotes all of "8 Update 202", so it mustn't say that that agrees with "8 Update 381".
pub fn Number.agrees_in_full(self, other: Number) -> Bool {
  claim if result { @agrees_with(other) }
  claim if @update.is_empty() and other.update.is_empty() { result == @agrees_with(other) }
  claim if @parts == other.parts and @update.size == other.update.size {
    result == (@update == other.update)
  }

  start_alike(@parts + @update, other.parts + other.update)
}

fn start_alike(a: [Text], b: [Text]) -> Bool {
  shorter = min(a.size, b.size)
  a[..shorter] == b[..shorter]
}

// The words that a number may be written in: one alone, or the two on either side of "Update".
pub type NumberWords { main: Str, update: Str? }

fn NumberWords.at(words: [Word], at: Size) -> NumberWords {
  main = words[at].folded[..]
  if words[at + 1..] is [between, after, ..] and between.folded == "update" {
    return NumberWords { main, update: after.folded }
  }

  NumberWords { main, update: none }
}

// The number that starts at this word, if one does. "Update" is part of it only between two
// numbers, so "Java 8 Update 381" is Java, but "Edge Update 1.3" isn't Edge.
pub fn number_at(words: [Word], at: Size) -> NumberWords? {
  var found = NumberWords.at(words, at)
  if not is_number(found.main) { return none }
  if found.update is some(word) and not is_number(word) { found.update = none }
  found
}

pub fn NumberWords.count(self) -> Size {
  if @update is none { 1 } else { 3 }
}

pub fn NumberWords.number(self) -> Number {
  Number { parts: numeric_parts(@main), update: @update.map(numeric_parts) else [] }
}

// Gives 3, 3.12 and 3.12.1 for 3.12.1, so that an alias such as "Python 3" covers its releases.
// 115.3esr has 115.3 as well as 115.3esr.
pub fn NumberWords.qualifiers(self) -> List<Text> {
  [numeric_parts(@main), split_parts(@main.trim_prefix("v"))].flat_map(
    parts => List.filled_by(parts.size, last => parts[..=last].join("."))
  )
}

// What "8 Update 202" says about the program's version. A Number says which product it is, so
// the two differ:
// - An Update is compared with a version's numbers, so it needs two whole ones that fit an Int.
//   "8.1 Update 2" is only a Number.
// - An Update can start at any word, while a Number has to be noise. A first word never is, so
//   the 8 of "8 Update 202 Runtime" starts only an Update.
pub data Update { major: Int, number: Int }

pub fn updates_in(words: [Word]) -> List<Update> {
  var updates = List<Update>()
  for at in 0..words.size {
    if NumberWords.at(words, at).as_update() is some(update) { updates.push(update) }
  }

  updates
}

fn NumberWords.as_update(self) -> Update? {
  update = try @update
  Update { major: try @main.trim_prefix("v").to_int(), number: try update.to_int() }
}

// Accepts 2019, v3, 8u381 and 115.3esr, but not 3D.
fn is_number(word: Str) -> Bool {
  (major, rest) = unicode.split_prefix_where(word.trim_prefix("v"), char => char.is_digit())
  has_more_parts = rest.bytes is [next, '0'..='9', ..] and is_between_parts(Char(next))
  not major.is_empty()
    and (rest.is_empty() or has_more_parts)
    and split_parts(word).size <= max_parts
}

// Qualifiers take memory by the square of this. Real versions have five or six parts at most.
const max_parts = 16

// Gives 22 and 4 for v22.04lts.
fn numeric_parts(word: Str) -> List<Text> {
  (number, _) = unicode.split_prefix_where(
    word.trim_prefix("v"),
    char => char.is_digit() or is_between_parts(char),
  )
  split_parts(number)
}

fn split_parts(number: Str) -> List<Text> {
  unicode.split_where(number, is_between_parts)
    .filter(part => not part.is_empty())
    .map(part => without_leading_zeros(part))
}

fn without_leading_zeros(part: Str) -> Text { part[min(part.skip(0, "0"), part.size - 1)..] }
