// A machine's installs, gathered so that it counts once for each product.
import time { Date }
import ./install { Install, Standing, Subject, is_too_old }

// All of one machine's installs of one product.
pub type Holding {
  pub readonly installs: List<Frozen<Install>>,
  pub readonly counted: Frozen<Install>,  // The machine counts under this one's version.
}
  // A supported copy never hides one that's behind, or one that can't be read.
  claim every other in @installs { Int(@counted.standing) <= Int(other.standing) }
  claim any other in @installs { identical(other, @counted) }
  claim every other in @installs { other.naming.subject() == @counted.naming.subject() }
  // A copy can be older than the one that the machine counts under only if it's supported by a line
  // of its own, while that one is behind.
  claim every other in @installs {
    if is_older(other.value, @counted.value) { is_spared_by_line(other.value, @counted.value) }
  }

spec fn is_spared_by_line(older: Install, newer: Install) -> Bool {
  older.naming.lines() is not none and older.standing is :supported and newer.standing is :behind
}

spec fn is_older(a: Install, b: Install) -> Bool {
  a.version is some(first) and b.version is some(second) and first.is_below(second)
}

pub fn Holding.standing(self) -> Standing { @counted.standing }

pub fn Holding.subject(self) -> Subject { @counted.naming.subject() }

fn Holding.of(take installs: List<Frozen<Install>>) -> Holding {
  require not installs.is_empty()
  proved require every one in installs { one.naming.subject() == installs[0].naming.subject() }
  claim identical(result.installs, old installs)

  var worst: Size = 0
  for at in 1..installs.size {
    invariant every i in 0..at { not is_worse(installs[i].value, installs[worst].value) }

    prove every i in 0..at {
      if is_worse(installs[at].value, installs[worst].value) {
        not is_worse(installs[i].value, installs[at].value)
      }
    } by {
      worse_is_transitive(installs[i].value, installs[at].value, installs[worst].value)
    }

    if is_worse(installs[at].value, installs[worst].value) { worst = at }
  }

  Holding { counted: installs[worst], installs }
}

proof fn worse_is_transitive(a: Install, b: Install, c: Install) {
  claim if is_worse(a, b) and is_worse(b, c) { is_worse(a, c) }
}

fn is_worse(a: Install, b: Install) -> Bool {
  claim if a.naming.subject() == b.naming.subject() and is_older(a, b) {
    result or is_spared_by_line(a, b)
  }

  if a.standing != b.standing { return Int(a.standing) < Int(b.standing) }
  second = b.version else return false
  first = a.version else return true
  first.is_below(second)
}

pub type Machine {
  pub readonly name: Text,
  pub readonly office: Text,
  pub readonly date: Date,
  pub readonly holdings: List<Holding>,
}
  // A machine counts once per product.
  claim @holdings.all_distinct(holding => holding.subject())

pub fn Machine.new(name: Str, office: Str, date: Date, installs: [Frozen<Install>]) -> Machine {
  claim result.is_flagged() == installs.any(one => is_too_old(one.naming.outcome, one.version))

  // No install is lost, or counted for another product.
  claim every one in installs {
    any holding in result.holdings {
      holding.subject() == one.naming.subject()
        and any kept in holding.installs { identical(kept, one) }
    }
  }

  // Nor is any made up.
  claim every holding in result.holdings {
    every kept in holding.installs {
      any one in installs { identical(kept, one) }
    }
  }

  claim result.name == name and result.office == office and result.date == date

  by_subject = installs.group_by(one => one.naming.subject())
  var holdings = List<Holding>()
  for _, copies in by_subject { holdings.push(Holding.of(copies)) }

  prove every _, copies in by_subject {
    every kept in copies {
      any one in installs { identical(kept, one) }
    }
  }

  prove every at, holding in holdings {
    identical(holding.installs, by_subject.entry_list()[at].value)
  }

  prove every holding in holdings {
    any one in installs { identical(holding.counted, one) }
  }

  prove every at, holding in holdings { holding.subject() == by_subject.entry_list()[at].key }
  prove every one in installs {
    by_subject.get(one.naming.subject()) is some(copies)
      and any kept in copies { identical(kept, one) }
  }

  Machine { name, office, date, holdings }
}

pub fn Machine.is_flagged(self) -> Bool { @holdings.any(holding => holding.standing() is :behind) }
