// A version in the one form that can be compared: its order, and how it's shown.

pub table Stage | label: Str {
  alpha         | " alpha"
  beta          | " beta"
  candidate     | " rc"
  released      | ""
}

// Zeros at the end are dropped, so that 2.1 and 2.1.0 are equal.
pub type Numbers = List<Int> where it.last() != 0 and it.all(number => number >= 0)

pub fn without_last_zeros(take numbers: List<Int>) -> Numbers {
  while numbers.last() == 0 { _ = numbers.pop() }
  numbers
}

// The letters of OpenSSL's 1.0.2u or 1.0.2zh, if there are any. Their order is the alphabet's.
pub type Patch = Text where it.bytes is [] | ['a'..='z'] | ['z', 'a'..='z']

// `build` holds the numbers that come after the main ones, as in "2.1 beta 3" or "2.1 SP3".
pub data Version { numbers: Numbers, stage: Stage, patch: Patch, build: Numbers }

// Versions are in the order of their ranks.
pub type Rank = (List<Int>, Int, Text, List<Int>)

pub fn Version.rank(self) -> Rank { (@numbers, Int(@stage), @patch, @build) }

pub fn Version.is_below(self, other: Version) -> Bool {
  // The main numbers decide, then the stage, then the patch, and then the numbers after those.
  claim result
    == if @numbers != other.numbers {
      are_lower(@numbers, other.numbers)
    } else if @stage != other.stage {
      (@stage, other.stage) is (:alpha, _) | (:beta, :candidate) | (_, :released)
    } else if @patch != other.patch {
      place_of(@patch) < place_of(other.patch)
    } else {
      are_lower(@build, other.build)
    }

  @rank() < other.rank()
}

// The first number that differs decides, and a missing one is zero.
spec fn are_lower(a: [Int], b: [Int]) -> Bool {
  opaque
  any at in 0..max(a.size, b.size) {
    number_at(a, at) < number_at(b, at)
      and every earlier in 0..at { number_at(a, earlier) == number_at(b, earlier) }
  }
}

pub spec fn number_at(numbers: [Int], at: Int) -> Int { numbers.get(at) else 0 }

// No patch is 0, a to z are 1 to 26, and za to zz are 27 to 52.
spec fn place_of(patch: Patch) -> Int {
  match patch.bytes {
    [letter] => letter - 'a' + 1
    [_, letter] => 26 + letter - 'a' + 1
    else => 0
  }
}

// Of two different versions exactly one is lower, and no three go round in a circle.
pub proof fn versions_are_in_one_order(a: Version, b: Version, c: Version) {
  claim (a == b) == (not a.is_below(b) and not b.is_below(a))
  claim not (a.is_below(b) and b.is_below(a))
  claim if a.is_below(b) and b.is_below(c) { a.is_below(c) }
}

pub fn Version.label(self) -> Text {
  var numbers: List<Int> = copy @numbers
  numbers.grow_to(2, 0)
  build = if @build.is_empty() { "" } else { " ({dotted(@build)})" }
  "{dotted(numbers)}{@patch}{@stage.label}{build}"
}

fn dotted(numbers: [Int]) -> Text { numbers.map(number => "{number}").join(".") }
