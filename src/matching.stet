// Chooses a name's product, from the spellings that differ from it only in noise.
import ./listing { Product }
import ./name_numbers { Number }
import ./names { Name, qualifiers_in }

part proofs/matching

pub type Origin = product_name | alias

// One way to write a product's name. `releases` are the numbers in the product's listed name, and
// then an alias's own. It's empty if the listed name has none, since that product is every release.
pub type Spelling {
  pub readonly product: Frozen<Product>,
  pub readonly text: Text,
  pub readonly origin: Origin,
  pub readonly qualifiers: Set<Text>,
  pub readonly releases: List<Number>,
}
  claim @qualifiers == qualifiers_in(@text)
  claim @releases
    == if @origin is :alias and @product.numbers_in(@product.name).size > 0 {
      @product.numbers_in(@product.name) + @product.numbers_in(@text)
    } else {
      @product.numbers_in(@product.name)
    }

pub fn Spelling.of(product: Frozen<Product>, text: Str, name: Name, origin: Origin) -> Spelling {
  proved require name == Name.of(text)

  var releases = product.numbers_of(Name.of(product.name))
  if origin is :alias and not releases.is_empty() { releases += product.numbers_of(name) }
  Spelling { product, text, origin, qualifiers: name.qualifiers(), releases }
}

pub fn Spelling.repeats(self, earlier: Spelling) -> Bool {
  @product == earlier.product
    and @qualifiers == earlier.qualifiers
    and @releases.all(release => earlier.releases.any(other => other.parts == release.parts))
}

spec fn is_other_release(numbers: [Number], spelling: Spelling) -> Bool {
  numbers.size > 0 and spelling.releases.size > 0 and every number in numbers {
    every release in spelling.releases { not number.agrees_with(release) }
  }
}

// An unknown name holds a product if only its numbers kept it from being that one.
pub type Match = assigned(Spelling) | ambiguous(List<Spelling>) | unknown(Frozen<Product>?)

// `similar` are the spellings that have the name's key.
pub fn choose(similar: [Spelling], name: Name) -> Match {
  claim if result is :assigned(chosen) {
    any spelling in similar { identical(spelling, chosen) }
  }

  spec qualifiers = name.qualifiers()

  // Nothing matches a name only if no spelling has its key.
  claim (result is :unknown(none)) == similar.is_empty()

  // A product only gets a name if one of its own spellings beats each of the other products'.
  claim if result is :assigned(chosen) { beats_other_products(chosen.product, similar, qualifiers) }

  // A name is held back exactly if two products have spellings that nothing beats.
  claim (result is :ambiguous(_)) == is_contested(similar, qualifiers)

  // Its reason then gets just those spellings.
  claim if result is :ambiguous(candidates) {
    identical(candidates, contenders(similar, qualifiers))
  }

  // If it's a product's spelling, down to its editions and numbers, no other product gets it.
  claim if result is :assigned(chosen) {
    every spelling in similar {
      if spelling.qualifiers == qualifiers { spelling.product == chosen.product }
    }
  }

  // It's turned away for its numbers only if they fit none of that product's spellings.
  claim if result is :unknown(some(product)) {
    beats_other_products(product, similar, qualifiers) and every spelling in similar {
      if spelling.product == product { is_other_release(product.numbers_of(name), spelling) }
    }
  }

  outcome = decide(contenders(similar, name.qualifiers()))

  // This comes last, so that ruling out one product never gives an ambiguous name to another.
  if outcome is :assigned(chosen) {
    check_release(chosen, similar, chosen.product.numbers_of(name))
  } else {
    outcome
  }
}

// The name's editions and numbers that had a say in choosing between products.
pub fn considered(similar: [Spelling], name: Name) -> Set<Text> {
  if similar.all(other => other.product == similar[0].product) { return Set() }

  var qualifiers = name.qualifiers()
  qualifiers.retain(one => similar.any(spelling => spelling.qualifiers.has(one)))
  qualifiers
}

// The name has every edition and number of this spelling, and none that only `other` explains.
spec fn Spelling.fits_better(self, other: Spelling, qualifiers: Set<Text>) -> Bool {
  opaque

  claim if other.qualifiers == qualifiers { not result }

  @qualifiers != other.qualifiers
    and (every one in @qualifiers { qualifiers.has(one) })
    and every one in other.qualifiers {
      if qualifiers.has(one) { @qualifiers.has(one) }
    }
}

spec fn Spelling.is_contender(self, similar: [Spelling], qualifiers: Set<Text>) -> Bool {
  every rival in similar { not rival.fits_better(self, qualifiers) }
}

spec fn beats_other_products(
  product: Frozen<Product>,
  similar: [Spelling],
  qualifiers: Set<Text>,
) -> Bool {
  every rival in similar {
    rival.product == product or any own in similar {
      own.product == product and own.fits_better(rival, qualifiers)
    }
  }
}

spec fn is_contested(similar: [Spelling], qualifiers: Set<Text>) -> Bool {
  any a in similar {
    any b in similar {
      a.product != b.product
        and a.is_contender(similar, qualifiers)
        and b.is_contender(similar, qualifiers)
    }
  }
}

// Any alias of the chosen product that the name matches can have the number that agrees.
fn check_release(chosen: Spelling, similar: [Spelling], numbers: [Number]) -> Match {
  claim match result {
    :assigned(spelling) =>
      spelling.product == chosen.product and not is_other_release(numbers, spelling)
    :ambiguous(_) => false
    :unknown(product) => product == chosen.product and every spelling in similar {
      if spelling.product == chosen.product { is_other_release(numbers, spelling) }
    }
  }

  if chosen.admits(numbers) { return :assigned(chosen) }
  alias = similar.first_where(other => other.product == chosen.product and other.admits(numbers))
    else return :unknown(chosen.product)
  :assigned(alias)
}

fn Spelling.admits(self, numbers: [Number]) -> Bool {
  @releases.is_empty()
    or numbers.is_empty()
    or numbers.any(number => @releases.any(release => number.agrees_with(release)))
}

// Noise can be all that tells two products apart, as it is for Acrobat and Acrobat Pro. So a
// spelling drops out if the name has all the qualifiers of a different one, and has none that only
// this one would explain.
fn contenders(similar: [Spelling], qualifiers: Set<Text>) -> List<Spelling> {
  claim every kept in result {
    kept.is_contender(similar, qualifiers) and any spelling in similar { identical(spelling, kept) }
  }

  claim every spelling in similar {
    if spelling.is_contender(similar, qualifiers) {
      any kept in result { identical(spelling, kept) }
    }
  }

  // Whatever drops out is beaten by one that stays.
  claim every spelling in similar {
    spelling.is_contender(similar, qualifiers)
      or any best in result { best.fits_better(spelling, qualifiers) }
  } by {
    contender_beats_the_rest(similar, qualifiers, spelling)
  }

  fitting = similar.filter(spelling => qualifiers.has_all(spelling.qualifiers))
  prove every spelling in similar {
    spelling.is_contender(fitting, qualifiers) == spelling.is_contender(similar, qualifiers)
  }

  similar.filter(spelling => not is_beaten(spelling, fitting, qualifiers))
}

fn is_beaten(spelling: Spelling, fitting: [Spelling], qualifiers: Set<Text>) -> Bool {
  proved require every rival in fitting { qualifiers.has_all(rival.qualifiers) }
  claim result == not spelling.is_contender(fitting, qualifiers)

  explained = spelling.qualifiers.intersection(qualifiers)
  fitting.any(
    rival => rival.qualifiers != spelling.qualifiers and rival.qualifiers.has_all(explained)
  )
}

fn decide(candidates: [Spelling]) -> Match {
  claim (result is :unknown(_)) == candidates.is_empty()

  // A name is never given to one product while it could be another's.
  claim if result is :assigned(chosen) {
    every candidate in candidates { candidate.product == chosen.product }
  }

  // It's held back only if there really are two.
  claim if result is :ambiguous(_) {
    any candidate in candidates { candidate.product != candidates[0].product }
  }

  first = candidates.first() else return :unknown(none)
  if candidates.all(other => other.product == first.product) { return :assigned(first) }
  :ambiguous(candidates)
}
