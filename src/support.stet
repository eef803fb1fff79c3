// Which of a product's versions are supported: all from one version on, or some of each line.
import ./letters { without_invisible }
import ./version { Version, number_at }

// A release line, such as 11 or 3.12. A zero at the end counts, since 11.0 is only part of 11.
pub data Line { numbers: List<Int> }

// Returns none unless the text is whole numbers with dots between.
pub fn Line.read(written: Str) -> Line? {
  var numbers = List<Int>()
  for digits in without_invisible(written).split('.') { numbers.push(try digits.parse_digits(10)) }
  Line { numbers }
}

pub fn Line.label(self) -> Text { @numbers.map(number => "{number}").join(".") }

pub fn Line.has(self, found: Version) -> Bool {
  claim result == every at in 0..@numbers.size { number_at(found.numbers, at) == @numbers[at] }

  @start_of(found) == @numbers
}

// As many of the version's numbers as the line has. A missing number is zero.
fn Line.start_of(self, found: Version) -> List<Int> {
  List.filled_by(@numbers.size, at => found.numbers.get(at) else 0)
}

fn Line.overlaps(self, other: Line) -> Bool {
  @numbers.first_items(other.numbers.size) == other.numbers.first_items(@numbers.size)
}

pub data SupportedLine { line: Line, oldest: Version }

// A product's lines, from the lowest to the highest.
pub type Lines { pub readonly all: List<SupportedLine> }
  claim @all.size > 0
  claim every one in @all { one.line.has(one.oldest) }
  claim every high in 0..@all.size {
    every low in 0..high { is_lower(@all[low], @all[high]) }
  }

spec fn is_lower(a: SupportedLine, b: SupportedLine) -> Bool {
  not a.line.overlaps(b.line) and a.oldest.is_below(b.oldest)
}

pub type Support = since(Version) | by_line(Lines)

pub type BadSupport =
  | outside_line(SupportedLine)
  | overlapping(later: Line, earlier: Line)
  | blank_and_line
  | blank_twice

pub fn BadSupport.message(self) -> Text {
  match self {
    :outside_line(one) =>
      "the oldest supported version, {one.oldest.label()}, isn't in line {one.line.label()}"
    :overlapping(later, earlier) if later == earlier =>
      "line {later.label()} of that product is already listed"
    :overlapping(later, earlier) =>
      "line {later.label()} overlaps line {earlier.label()} of that product"
    :blank_and_line => "a product that has a row with a blank line can't have another row"
    :blank_twice => "that product is already listed"
  }
}

// What one row of the supported list says.
pub fn Support.of(line: Line?, oldest: Version) -> Support {
  claim fails == (line is some(own) and not own.has(oldest))

  listed = SupportedLine { line: line else return :since(oldest), oldest }
  if not listed.line.has(oldest) { fail BadSupport.outside_line(listed) }
  :by_line(Lines { all: [listed] })
}

// What a product's earlier rows and a later one say together.
pub fn Support.merged(self, later: Support) -> Support {
  claim if succeeds {
    self is :by_line(first)
      and later is :by_line(second)
      and result is :by_line(both)
      and every one: SupportedLine {
        both.all.has(one) == (first.all.has(one) or second.all.has(one))
      }
  }

  :by_line(earlier_lines) = self else {
    fail if later is :since(_) { BadSupport.blank_twice } else { BadSupport.blank_and_line }
  }

  :by_line(later_lines) = later else fail BadSupport.blank_and_line
  var lines = copy earlier_lines
  for one in later_lines.all { lines.add(one) }
  :by_line(lines)
}

fn Lines.add(edit self, added: SupportedLine) {
  proved require added.line.has(added.oldest)
  claim fails == (old @all).any(one => one.line.overlaps(added.line))
  claim if succeeds {
    every one: SupportedLine { @all.has(one) == ((old @all).has(one) or one == added) }
  }

  if @all.first_where(one => one.line.overlaps(added.line)) is some(earlier) {
    fail BadSupport.overlapping(added.line, earlier.line)
  }

  @all.insert(@all.find_where(one => added.oldest.is_below(one.oldest)) else @all.size, added)
}

// The oldest version that's supported at all.
pub fn Support.lowest(self) -> Version {
  match self {
    :since(oldest) => oldest
    :by_line(lines) => lines.all[0].oldest
  }
}

// A version is behind if it's below what it needs.
pub fn Support.needed_by(self, found: Version) -> Version {
  claim if self is :since(oldest) { result == oldest }
  claim if self is :by_line(lines) { result == lines.needed_by(found) }

  match self {
    :since(oldest) => oldest
    :by_line(lines) => lines.needed_by(found)
  }
}

// The oldest supported version of its own line, or else of the next one up, or else of the highest.
pub fn Lines.needed_by(self, found: Version) -> Version {
  claim any one in @all { result == one.oldest }
  claim every one in @all {
    if one.line.has(found) { result == one.oldest }
  }

  // Below or between the lines it's behind, and no line starts between it and what it needs.
  claim every one in @all {
    if @line_of(found) is none and found.is_below(one.oldest) {
      found.is_below(result) and not one.oldest.is_below(result)
    }
  }

  claim if @are_passed_by(found) {
    result == @all[@all.size - 1].oldest and result.is_below(found)
  }

  // No version gets by unless its own line supports it, or it's newer than every line.
  claim found.is_below(result)
    or (any one in @all { one.line.has(found) and not found.is_below(one.oldest) })
    or every one in @all { not one.line.has(found) and one.oldest.is_below(found) }

  at = @all.find_where(one => not one.is_passed_by(found)) else @all.size - 1
  @all[at].oldest
}

// Adding, changing or removing another line never changes what a version in this one needs.
pub proof fn a_line_judges_alone(before: Lines, after: Lines, kept: SupportedLine, found: Version) {
  require before.all.has(kept), after.all.has(kept), kept.line.has(found)
  claim before.needed_by(found) == after.needed_by(found)
}

pub fn Lines.line_of(self, found: Version) -> Line? {
  claim (result is none) == every one in @all { not one.line.has(found) }
  claim every one in @all { one.line.has(found) == (result == one.line) }

  @all.first_where(one => one.line.has(found))?.line
}

pub fn Lines.are_passed_by(self, found: Version) -> Bool {
  claim result == every one in @all { not one.line.has(found) and one.oldest.is_below(found) }

  @all.all(one => one.is_passed_by(found))
}

// Whether the version is newer than every version of this line.
fn SupportedLine.is_passed_by(self, found: Version) -> Bool {
  not @line.has(found) and @oldest.is_below(found)
}
