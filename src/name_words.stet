// Splits a program's name into words.
import text_search
import unicode
import ./letters { plain_numeral, with_plain_numbers }

// `start` and `end` are byte offsets in the name.
pub data Word { folded: Text, start: Size, end: Size }

// Chinese, Japanese and Korean don't need spaces, so each wide character is a word of its own.
pub fn split_words(text: Str) -> List<Word> {
  var ranges = List<(Size, Size)>(), is_open = false
  for (at, char) in unicode.char_indices(text) {
    end = at + char.utf8_size()
    if not is_in_word(char) and not is_inside_number(text[..at], char, text[end..]) {
      is_open = false
      continue
    }

    is_wide = unicode.char_width(plain_numeral(char)) == 2
    if is_open and not is_wide { ranges[ranges.size - 1].1 = end } else { ranges.push((at, end)) }
    is_open = not is_wide
  }

  ranges.map(((start, end)) => Word {
    folded: text_search.fold(with_plain_numbers(text[start..end])),
    start,
    end,
  })
}

// The signs tell Notepad from Notepad++, and C++ from C#.
fn is_in_word(char: Char) -> Bool {
  unicode.is_letter(char)
    or unicode.is_digit(char)
    or char is '+' | '#'
    or unicode.category(char) is :nonspacing_mark | :spacing_mark
}

fn is_inside_number(before: Str, char: Char, after: Str) -> Bool {
  is_between_parts(plain_numeral(char))
    and not unicode.split_suffix_where(before, unicode.is_digit).1.is_empty()
    and not unicode.split_prefix_where(after, unicode.is_digit).0.is_empty()
}

// What separates the parts of a number, as in 3.12, 3,12, 1.8.0_381 or 8u381.
pub fn is_between_parts(char: Char) -> Bool { char is '.' | ',' | '_' | 'u' }

// What's between a word and the one before it. `at` can be one past the last word.
pub fn gap_before(text: Str, words: [Word], at: Size) -> Str {
  text[words[at - 1].end..(words.get(at)?.start else text.size)]
}

pub fn phrase_key(words: [Word]) -> List<Text> { words.map(word => word.folded) }
