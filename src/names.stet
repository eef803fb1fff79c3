// Splits a program's name into its core, which says what product it is, and the noise around that.
import unicode
import ./languages
import ./letters { with_plain_numbers, without_invisible }
import ./name_numbers { Number, Update, number_at, updates_in }
import ./name_words { Word, phrase_key, split_words }
import ./noise { Kind }
import ./version_text { words_for_version }

// Two names have the same `key` if they differ only in noise, case, accents, spacing or
// punctuation. `core` is the same part of the name as it was written.
pub data Name { key: Text, core: Text, noise: List<Noise>, updates: List<Update> }

// `qualifiers` say which edition or number this is, in one spelling for all languages. Noise that
// has none can't tell two products apart. `key_offset` is where it was taken out of the name's key.
pub data Noise {
  kind: Kind,
  written: Text,
  qualifiers: List<Text>,
  number: Number?,
  key_offset: Size,
}

fn Noise.in_plain_numbers(self) -> Noise { Noise { ..self, written: with_plain_numbers(@written) } }

pub fn Name.numbers(self) -> List<Number> { @noise.filter_map(piece => piece.number) }

// Leaves out the numbers that are part of what this product or its publisher is called, such as the
// 7 of "Archiveur 7-Zip" or the 54 of "Studio 54 Mixer".
pub fn Name.without_brand_numbers(self, publisher: Name, product: Name) -> Name {
  kept = @noise.filter(piece => {
    if piece.number is none { return true }
    plain = piece.in_plain_numbers()
    following = @key[piece.key_offset..]
    starts_product =
      product.key.strip_prefix(plain.written) is some(rest) and following.starts_with(rest)
    is_in_publisher = publisher.noise.any(own => own.in_plain_numbers() == plain)
      and @key.starts_with(publisher.key)
      and not following.is_empty()
    not starts_product and not is_in_publisher
  })

  Name { ..self, noise: kept }
}

pub fn Name.qualifiers(self) -> Set<Text> { Set.of(@noise.flat_map(piece => piece.qualifiers)) }

// What a raw name is split into, for claims. The splitting itself is only tested.
pub spec fn key_in(raw: Str) -> Text {
  opaque
  Name.of(raw).key
}

pub spec fn qualifiers_in(raw: Str) -> Set<Text> {
  opaque
  Name.of(raw).qualifiers()
}

pub fn Name.of(raw: Str) -> Name {
  text = without_decoration(raw)
  words = split_words(text)
  var name = Name { key: "", core: "", noise: [], updates: updates_in(words) }
  for span in split_spans(text, words) {
    (first, last) = (words[span.start], words[span.end - 1])
    if span.meaning is some(meaning) {
      written = text[first.start..last.end]
      name.noise.push(Noise {
        kind: meaning.kind,
        written,
        qualifiers: meaning.qualifiers,
        number: meaning.number,
        key_offset: name.key.size,
      })

      continue
    }

    if span.start > 0 {
      gap = text[words[span.start - 1].end..first.start]
      name.core.add(if gap.size <= 1 { gap } else { " " })
    }

    name.core.add(text[first.start..first.end])
    name.key.add(first.folded)
  }

  name
}

// NFKC would turn ™ into letters, so that goes before it. It also narrows a full-width (TM).
fn without_decoration(raw: Str) -> Text {
  var text = unicode.nfkc(without_invisible(raw).replace("™", " ").replace("℠", " "))
  for sign in ["(TM)", "(Tm)", "(tm)", "(R)", "(r)"] { text = text.replace(sign, " ") }
  noise.with_one_width(text)
}

data Meaning { kind: Kind, qualifiers: List<Text> = [], number: Number? = none }

// One word of the core, which has no `meaning`, or one phrase of noise. It's a range of words.
data Span { start: Size, end: Size, meaning: Meaning? }

fn split_spans(text: Str, words: [Word]) -> List<Span> {
  var spans = List<Span>(), at: Size = 0
  while at < words.size {
    // The first word is never noise, as in "7-Zip" and "Enterprise Architect".
    found = if spans.last() is some(previous) { noise_after(previous, text, words) } else { none }
    span = found else Span { start: at, end: at + 1, meaning: none }
    at = span.end
    spans.push(span)
  }

  mark_last_language_codes(edit spans, words)
  spans
}

// A code such as "de" is a language only at the end of the core. That isn't known until the noise
// after it has been found, so this goes back over the spans.
fn mark_last_language_codes(edit spans: List<Span>, words: [Word]) {
  for at in reverse 1..spans.size {
    if spans[at].meaning is not none { continue }
    if not languages.is_code(words[spans[at].start]) { return }
    spans[at].meaning = Meaning { kind: :language }
  }
}

fn noise_after(previous: Span, text: Str, words: [Word]) -> Span? {
  start = previous.end
  follows_architecture = previous.meaning?.kind == :architecture
  if languages.end_of_punctuated(text, words, start, follows_architecture) is some(end) {
    return Span { start, end, meaning: Meaning { kind: :language } }
  }

  listed_phrase_at(words, start) else version_at(words, start)
}

fn listed_phrase_at(words: [Word], start: Size) -> Span? {
  for end in reverse start + 1..min(start + longest_phrase, words.size) + 1 {
    if phrases.get(phrase_key(words[start..end])) is some(meaning) {
      return Span { start, end, meaning }
    }
  }

  none
}

fn version_at(words: [Word], start: Size) -> Span? {
  found = try number_at(words, start)
  meaning = Meaning { kind: :version, qualifiers: found.qualifiers(), number: found.number() }
  Span { start, end: start + found.count(), meaning }
}

const phrases = index_phrases()
const longest_phrase = phrases.keys().map(key => key.size).max() else 0

fn index_phrases() -> Map<List<Text>, Meaning> {
  var index = Map<List<Text>, Meaning>()
  add_phrases(edit index, languages.listed, Meaning { kind: :language })
  add_phrases(edit index, noise.words_for_edition, Meaning { kind: :edition })
  add_phrases(edit index, words_for_version, Meaning { kind: :version })
  for spellings in noise.editions {
    add_phrases(edit index, spellings, Meaning { kind: :edition, qualifiers: [spellings[0]] })
  }

  add_phrases(edit index, noise.architectures, Meaning { kind: :architecture })
  for bit in noise.words_for_bit {
    // "x86 64" alone would leave the last word of "x86 64-bit" behind.
    for width in ["32", "64", "x86 64"] {
      add_phrases(edit index, ["{width} {bit}", "{width}{bit}"], Meaning { kind: :architecture })
    }
  }

  index
}

fn add_phrases(edit index: Map<List<Text>, Meaning>, spellings: [Text], meaning: Meaning) {
  for spelling in spellings { index[phrase_key(split_words(spelling))] = meaning }
}
