// A machine's installs, gathered so that it counts once for each product.
import time { Date }
import ./install { Install, Standing, Subject, is_too_old }

// All of one machine's installs of one product.
pub type Holding {
  pub readonly installs: List<Frozen<Install>>,
  pub readonly counted: Frozen<Install>,  // The machine counts under this one's version.
}
  // A newer copy never hides an older one, or one that can't be read.
  claim every other in @installs { Int(@counted.standing) <= Int(other.standing) }
  claim any other in @installs { identical(other, @counted) }

pub fn Holding.standing(self) -> Standing { @counted.standing }

pub fn Holding.subject(self) -> Subject { @counted.naming.subject() }

fn Holding.of(take installs: List<Frozen<Install>>) -> Holding {
  require not installs.is_empty()
  claim identical(result.installs, old installs)

  var worst: Size = 0
  for at in 1..installs.size {
    if is_worse(installs[at].value, installs[worst].value) { worst = at }
  }

  Holding { counted: installs[worst], installs }
}

fn is_worse(a: Install, b: Install) -> Bool {
  if a.standing != b.standing { return Int(a.standing) < Int(b.standing) }
  second = b.version else return false
  first = a.version else return true
  first.is_below(second)
}

pub type Machine {
  pub readonly name: Text,
  pub readonly office: Text,
  pub readonly date: Date,
  pub readonly holdings: List<Holding>,
}
  // A machine counts once per product.
  claim @holdings.all_distinct(holding => holding.subject())

pub fn Machine.new(name: Str, office: Str, date: Date, installs: [Frozen<Install>]) -> Machine {
  claim result.is_flagged() == installs.any(one => is_too_old(one.naming.outcome, one.version))

  // No install is lost, or counted for another product.
  claim every one in installs {
    any holding in result.holdings {
      holding.subject() == one.naming.subject()
        and any kept in holding.installs { identical(kept, one) }
    }
  }

  by_subject = installs.group_by(one => one.naming.subject())
  Machine { name, office, date, holdings: by_subject.map((_, copies) => Holding.of(copies)) }
}

pub fn Machine.is_flagged(self) -> Bool { @holdings.any(holding => holding.standing() is :behind) }
