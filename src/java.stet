// Reads Java's versions, in which 8u381, 1.8.0_381-b09 and Windows' 8.0.3810 all mean 8.0.381. Any
// other style is read as it is for every product.
import unicode
import ./name_numbers { Update }
import ./version { Version }
import ./version_text {
  Part, Pieces, from_first_number, in_one_spelling, split_parts, without_epoch,
}

// `updates` are those in the program's name. Only they show that a version is in Windows' style.
pub fn read(written: Str, updates: [Update]) -> Version? {
  text = in_one_spelling(written)
  body = try from_first_number(text)
  reported = try split_parts(body)
  parts = without_epoch(reported)
  rewritten = as_update(parts)
  var pieces = try Pieces.of(rewritten else parts, body)

  // Only a Linux package has an epoch, so it stays on here: 1:8.0.2020 isn't in Windows' style.
  if updates.first_where(update => is_windows_style(reported, update)) is some(named) {
    pieces = Pieces { main: [named.major, 0, named.number] }
  } else if rewritten is not none and has_build_after_update(pieces) {
    // The build isn't a beta, and neither it nor a package's release breaks a tie.
    pieces.tail = []
  }

  pieces.version()
}

// Windows reports Java 8 Update 202 as 8.0.2020, and may add a build number.
fn is_windows_style(parts: [Part], update: Update) -> Bool {
  parts is [major, Part { number: 0, .. }, tenfold, ..]
    and major.number == update.major
    and update.number.checked_mul(10) == tenfold.number
}

// Rewrites 1.8.0_381, 8u381, 8 Update 381 and Red Hat's 1.8.0.381.b09 to start with 8.0.381.
// Returns none for any other style.
fn as_update(parts: [Part]) -> List<Part>? {
  match parts {
    [Part { number: major, after: "u" | " update " }, _, ..] =>
      [Part { number: major, after: "." }, Part { number: 0, after: "." }] + parts[1..]
    [Part { number: 1, after: "." }, Part { number: 5..=8, after: "." }, ..]
      if starts_update(parts[2..]) => copy parts[1..]
    else => none
  }
}

// Whether these start like 0_381, or like 0.381.b09. Without its build, Red Hat's style looks
// like an ordinary version.
fn starts_update(parts: [Part]) -> Bool {
  parts is [Part { number: 0, after: "_" }, _, ..]
    or parts is [Part { number: 0, after: "." }, Part { after: ".b" | "-b", .. }, _, ..]
}

// Whether the next number after the update is like the 06 of "8u402b06" or "8u402-ea-b06". It isn't
// in 1.8.0_402.1b2, where the main numbers go on past the update.
fn has_build_after_update(pieces: Pieces) -> Bool {
  pieces.main is [_major, 0, _update]
    and not pieces.tail.is_empty()
    and unicode.split_suffix_where(pieces.suffix, unicode.is_letter).1 == "b"
}
