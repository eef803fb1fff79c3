// The products that the analyst knows, their aliases, and the rule that gives a name its product.
import ./letters
import ./names { Name, Number, key_in, qualifiers_in }
import ./support { Support }

part proofs/catalog

pub data Product { publisher: Text, name: Text, support: Support }

pub fn Product.full_name(self) -> Text { "{@name} ({@publisher})" }

pub fn Product.without_brand(self, name: Name) -> Name {
  name.without_brand_numbers(Name.of(@publisher), Name.of(@name))
}

// The numbers in a name that could say which release of this product it is.
pub fn Product.numbers_of(self, name: Name) -> List<Number> { @without_brand(name).numbers() }

pub spec fn Product.numbers_in(self, raw: Str) -> List<Number> {
  opaque
  @numbers_of(Name.of(raw))
}

pub type Origin = product_name | alias

// One way to write a product's name. `releases` are the numbers in the product's listed name, and
// then an alias's own. It's empty if the listed name has none, since that product is every release.
pub type Spelling {
  pub readonly product: Frozen<Product>,
  pub readonly text: Text,
  pub readonly origin: Origin,
  pub readonly qualifiers: Set<Text>,
  pub readonly releases: List<Number>,
}
  claim @qualifiers == qualifiers_in(@text)
  claim @releases
    == if @origin is :alias and @product.numbers_in(@product.name).size > 0 {
      @product.numbers_in(@product.name) + @product.numbers_in(@text)
    } else {
      @product.numbers_in(@product.name)
    }

pub spec fn is_other_release(numbers: [Number], spelling: Spelling) -> Bool {
  numbers.size > 0 and spelling.releases.size > 0 and every number in numbers {
    every release in spelling.releases { not number.agrees_with(release) }
  }
}

// An unknown name holds a product if only its numbers kept it from being that one.
pub type Match = assigned(Spelling) | ambiguous(List<Spelling>) | unknown(Frozen<Product>?)

pub table Refusal  | message: Str {
  repeated_product | "that product is already listed"
  unlisted_product | "that publisher and product aren't in the list of supported versions"
  no_words         | "the name has no letters or digits"
}

// The rows of the supported list, gathered into products. A catalog's spellings share their
// product, so it needs all of its lines before it goes in.
pub type Listing { products: Map<(Text, Text), Product> }

pub fn Listing.new() -> Listing { Listing { products: Map() } }

pub fn Listing.add(edit self, take row: Product) {
  key = product_key(row.publisher, row.name)
  if edit @products.get(key) is some(earlier) {
    merged = earlier.support.merged(row.support)

    // Capitals can change how a name is read, so the order of the rows mustn't choose them.
    if row.support.lowest().is_below(earlier.support.lowest()) { earlier = row }
    earlier.support = merged
  } else {
    // A name that the catalog would refuse is refused now, while its row is known.
    for text in [row.name, "{row.publisher} {row.name}"] { _ = with_words(text) }
    @products[key] = row
  }
}

pub fn Listing.catalog(self) -> Catalog {
  var known = Catalog.new()
  for _, listed in @products { known.add_product(listed) }
  known
}

fn with_words(text: Str) -> Name {
  name = Name.of(text)
  if name.key.is_empty() { fail Refusal.no_words }
  name
}

pub type Catalog {
  publishers: Map<Text, Text>,
  products: Map<(Text, Text), Frozen<Product>>,
  spellings: Map<Text, List<Spelling>>,
}
  claim every key, similar in @spellings {
    similar.size > 0 and every spelling in similar { key_in(spelling.text) == key }
  }
  // A later product or alias never displaces an earlier one, which could hide an ambiguity.
  claim every method { keeps_spellings(old @spellings, @spellings) }

spec fn keeps_spellings(
  before: Map<Text, List<Spelling>>,
  after: Map<Text, List<Spelling>>,
) -> Bool {
  every key, earlier in before {
    after.get(key) is some(later)
      and earlier.size <= later.size
      and identical(later[..earlier.size], earlier)
  }
}

spec fn Catalog.knows(self, text: Str, product: Frozen<Product>) -> Bool {
  @spellings.get(key_in(text)) is some(similar) and any spelling in similar {
    spelling.product == product and spelling.qualifiers == qualifiers_in(text)
  }
}

pub fn Catalog.new() -> Catalog {
  Catalog { publishers: Map(), products: Map(), spellings: Map() }
}

// A product is known by its own name, with or without its publisher's in front.
pub fn Catalog.add_product(edit self, take listed: Product) {
  claim if succeeds {
    @products.get(product_key(old listed.publisher, old listed.name)) is some(added)
      and added.name == old listed.name
      and added.support == old listed.support
      and @knows(added.name, added)
      and @knows("{added.publisher} {added.name}", added)
  }

  key = product_key(listed.publisher, listed.name)
  if @products.has(key) { fail Refusal.repeated_product }
  listed.publisher = @publishers.get_or_insert(key.0, listed.publisher)
  product = Frozen.of(listed)
  @add_spelling(product, product.name, :product_name)
  @add_spelling(product, "{product.publisher} {product.name}", :product_name)
  @products[key] = product
}

pub fn Catalog.add_alias(edit self, alias: Str, publisher: Str, name: Str) {
  claim if succeeds {
    @products.get(product_key(publisher, name)) is some(named) and @knows(alias, named)
  }

  product = @products.get(product_key(publisher, name)) else fail Refusal.unlisted_product
  @add_spelling(product, alias, :alias)
}

fn product_key(publisher: Str, name: Str) -> (Text, Text) {
  (letters.name_key(publisher), letters.name_key(letters.with_plain_numbers(name)))
}

fn Catalog.add_spelling(edit self, product: Frozen<Product>, text: Str, origin: Origin) {
  claim if succeeds { @knows(text, product) }

  name = with_words(text)
  var releases = product.numbers_of(Name.of(product.name))
  if origin is :alias and not releases.is_empty() { releases += product.numbers_of(name) }
  edit known = @spellings.get_or_insert(name.key, [])
  spelling = Spelling { product, text, origin, qualifiers: name.qualifiers(), releases }
  if not known.any(earlier => spelling.repeats(earlier)) { known.push(spelling) }
}

fn Spelling.repeats(self, earlier: Spelling) -> Bool {
  @product == earlier.product
    and @qualifiers == earlier.qualifiers
    and @releases.all(release => earlier.releases.any(other => other.parts == release.parts))
}

pub fn Catalog.resolve(self, name: Name) -> Match {
  claim if result is :assigned(chosen) { key_in(chosen.text) == name.key }
  spec matching = @spellings.get(name.key) else []
  spec qualifiers = name.qualifiers()

  // Nothing matches a name only if no spelling has its key.
  claim (result is :unknown(none)) == not @spellings.has(name.key)

  // A product only gets a name if one of its own spellings beats each of the other products'.
  claim if result is :assigned(chosen) {
    beats_other_products(chosen.product, matching, qualifiers)
  }

  // A name is held back exactly if two products have spellings that nothing beats.
  claim (result is :ambiguous(_)) == is_contested(matching, qualifiers)

  // Its reason then gets just those spellings.
  claim if result is :ambiguous(candidates) {
    identical(candidates, contenders(matching, qualifiers))
  }

  // If it's a product's spelling, down to its editions and numbers, no other product gets it.
  claim if result is :assigned(chosen) {
    every spelling in matching {
      if spelling.qualifiers == qualifiers { spelling.product == chosen.product }
    }
  }

  // It's turned away for its numbers only if they fit none of that product's spellings.
  claim if result is :unknown(some(product)) {
    beats_other_products(product, matching, qualifiers) and every spelling in matching {
      if spelling.product == product { is_other_release(product.numbers_of(name), spelling) }
    }
  }

  similar = @spellings.get(name.key) else return :unknown(none)
  outcome = decide(contenders(similar, name.qualifiers()))

  // This comes last, so that ruling out one product never gives an ambiguous name to another.
  if outcome is :assigned(chosen) {
    check_release(chosen, similar, chosen.product.numbers_of(name))
  } else {
    outcome
  }
}

// The name's editions and numbers that had a say in choosing between products.
pub fn Catalog.considered_in(self, name: Name) -> Set<Text> {
  similar = @spellings.get(name.key) else return Set()
  if similar.all(other => other.product == similar[0].product) { return Set() }

  var considered = name.qualifiers()
  considered.retain(one => similar.any(spelling => spelling.qualifiers.has(one)))
  considered
}

// The name has every edition and number of this spelling, and none that only `other` explains.
spec fn Spelling.fits_better(self, other: Spelling, qualifiers: Set<Text>) -> Bool {
  opaque

  claim if other.qualifiers == qualifiers { not result }

  @qualifiers != other.qualifiers
    and (every one in @qualifiers { qualifiers.has(one) })
    and every one in other.qualifiers {
      if qualifiers.has(one) { @qualifiers.has(one) }
    }
}

spec fn Spelling.is_contender(self, similar: [Spelling], qualifiers: Set<Text>) -> Bool {
  every rival in similar { not rival.fits_better(self, qualifiers) }
}

spec fn beats_other_products(
  product: Frozen<Product>,
  similar: [Spelling],
  qualifiers: Set<Text>,
) -> Bool {
  every rival in similar {
    rival.product == product or any own in similar {
      own.product == product and own.fits_better(rival, qualifiers)
    }
  }
}

spec fn is_contested(similar: [Spelling], qualifiers: Set<Text>) -> Bool {
  any a in similar {
    any b in similar {
      a.product != b.product
        and a.is_contender(similar, qualifiers)
        and b.is_contender(similar, qualifiers)
    }
  }
}

// Any alias of the chosen product that the name matches can have the number that agrees.
fn check_release(chosen: Spelling, similar: [Spelling], numbers: [Number]) -> Match {
  claim match result {
    :assigned(spelling) =>
      spelling.product == chosen.product and not is_other_release(numbers, spelling)
    :ambiguous(_) => false
    :unknown(product) => product == chosen.product and every spelling in similar {
      if spelling.product == chosen.product { is_other_release(numbers, spelling) }
    }
  }

  if chosen.admits(numbers) { return :assigned(chosen) }
  alias = similar.first_where(other => other.product == chosen.product and other.admits(numbers))
    else return :unknown(chosen.product)
  :assigned(alias)
}

fn Spelling.admits(self, numbers: [Number]) -> Bool {
  @releases.is_empty()
    or numbers.is_empty()
    or numbers.any(number => @releases.any(release => number.agrees_with(release)))
}

// Noise can be all that tells two products apart, as it is for Acrobat and Acrobat Pro. So a
// spelling drops out if the name has all the qualifiers of a different one, and has none that only
// this one would explain.
fn contenders(similar: [Spelling], qualifiers: Set<Text>) -> List<Spelling> {
  claim every kept in result {
    kept.is_contender(similar, qualifiers) and any spelling in similar { identical(spelling, kept) }
  }

  claim every spelling in similar {
    if spelling.is_contender(similar, qualifiers) {
      any kept in result { identical(spelling, kept) }
    }
  }

  // Whatever drops out is beaten by one that stays.
  claim every spelling in similar {
    spelling.is_contender(similar, qualifiers)
      or any best in result { best.fits_better(spelling, qualifiers) }
  } by {
    contender_beats_the_rest(similar, qualifiers, spelling)
  }

  fitting = similar.filter(spelling => qualifiers.has_all(spelling.qualifiers))
  prove every spelling in similar {
    spelling.is_contender(fitting, qualifiers) == spelling.is_contender(similar, qualifiers)
  }

  similar.filter(spelling => not is_beaten(spelling, fitting, qualifiers))
}

fn is_beaten(spelling: Spelling, fitting: [Spelling], qualifiers: Set<Text>) -> Bool {
  proved require every rival in fitting { qualifiers.has_all(rival.qualifiers) }
  claim result == not spelling.is_contender(fitting, qualifiers)

  explained = spelling.qualifiers.intersection(qualifiers)
  fitting.any(
    rival => rival.qualifiers != spelling.qualifiers and rival.qualifiers.has_all(explained)
  )
}

fn decide(candidates: [Spelling]) -> Match {
  claim (result is :unknown(_)) == candidates.is_empty()

  // A name is never given to one product while it could be another's.
  claim if result is :assigned(chosen) {
    every candidate in candidates { candidate.product == chosen.product }
  }

  // It's held back only if there really are two.
  claim if result is :ambiguous(_) {
    any candidate in candidates { candidate.product != candidates[0].product }
  }

  first = candidates.first() else return :unknown(none)
  if candidates.all(other => other.product == first.product) { return :assigned(first) }
  :ambiguous(candidates)
}
