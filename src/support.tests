import ./fixtures { support_of, version_of }

test "a line is whole numbers with dots between" {
  expect Line.read(each("22.04", "022.4", "\u{200e}22.4"))?.label() == "22.4"
  expect Line.read("11.0")?.label() == "11.0"
}

test "a line has no letter, sign, space, comma or empty number" {
  expect Line.read(
    each("", "8.x", "8.", ".8", "8..1", "+8", "-8", "v8", "8u381", "3,12", "8 11", "8. 1")
  ) is none
}

test "a version is in a line if its numbers begin with the line's" {
  for (line, written, expected) in [
    ("8", "1.8.0_402", true),
    ("1.8", "1.8.0_402", false),
    ("21", "21 beta", true),
    ("3.1", "3.10", false),
    ("3.1", "3", false),
    ("11.0.0", "11", true),
    ("11.0", "11.1", false),
    ("22.04", "22.4.5", true),
    ("0", "0.0", true),
  ] {
    found = version_of(written, :java)
    expect (line, written, Line.read(line)?.has(found)) == (line, written, expected)
  }
}

test "rows that can't be one product's are refused" {
  expect support_of([(each("11", "1.8"), "8u381")], :java) fails :outside_line(_)
  expect support_of([("3.12", "3.12"), ("4", "4"), ("3", "3.1")], :plain) fails :overlapping(_, _)
  expect support_of([("3", "3.1"), (each("03", "3.12"), "3.12")], :plain) fails :overlapping(_, _)
  expect support_of([("", "3"), ("4", "4")], :plain) fails :blank_and_line
  expect support_of([("4", "4"), ("", "3")], :plain) fails :blank_and_line
  expect support_of([("", "4"), ("", "3")], :plain) fails :blank_twice
}

// Small numbers make ties, zeros and overlaps common.
type Digit = Int where 0 <= it <= 2
type Length = Int where 1 <= it <= 3
data Drawn { digits: [Digit; 3], is_beta: Bool }

// The line is the first `length` numbers of its oldest supported version.
data DrawnRow { oldest: Drawn, length: Length }

fn Drawn.written(self) -> Text {
  @digits.map(digit => "{digit}").join(".") + if @is_beta { " beta" } else { "" }
}

fn DrawnRow.line(self) -> Text { @oldest.written()[..2 * @length - 1] }

fn DrawnRow.has(self, found: Drawn) -> Bool { found.written().starts_with(@line()) }

fn support_from(rows: [DrawnRow]) -> Support {
  texts = rows.map(one => (one.line(), one.oldest.written()))
  support_of(texts.map(pair => (pair.0[..], pair.1[..])), :plain)
}

test "a version needs its own line's oldest, or else the next line's, or else the highest's" (
  first: DrawnRow,
  others: List<DrawnRow>,
  versions: List<Drawn>,
) {
  var rows: List<DrawnRow> = [first]
  for next in others {
    if rows.any(one => one.has(next.oldest) or next.has(one.oldest)) {
      expect support_from(rows + [next]) fails :overlapping(_, _)
    } else {
      rows.push(next)
    }
  }

  :by_line(lines) = support_from(rows) else panic("it has no lines")
  expect support_from(rows.reversed()) == :by_line(lines)

  // With one digit to a number, the order of the texts is that of the numbers.
  rows.sort_by(one => one.line())
  expect lines.all.map(one => one.line.label()) == rows.map(one => one.line())
  for drawn in versions {
    found = version_of(drawn.written(), :plain)
    own = rows.first_where(one => one.has(drawn))
    next_up = rows.first_where(one => drawn.written() < one.line())
    expected = own else next_up else rows[rows.size - 1]
    expect lines.needed_by(found) == version_of(expected.oldest.written(), :plain)
    expect lines.line_of(found)?.label() == own?.line()
    expect lines.are_passed_by(found) == (own is none and next_up is none)
    if own is none {
      expect found.is_below(lines.needed_by(found)) == (next_up is not none)
    }
  }
}
