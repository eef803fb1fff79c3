// The products that the analyst knows, their aliases, and the rule that gives a name its product.
import unicode
import ./names { Name, Number, key_in, numbers_in, qualifiers_in }
import ./version { Version }

pub data Product { publisher: Text, name: Text, oldest_supported: Version }

pub fn Product.full_name(self) -> Text { "{@name} ({@publisher})" }

pub type Origin = product_name | alias

// One way to write a product's name. `releases` are the numbers in the product's listed name, and
// then an alias's own. It's empty if the listed name has none, since that product is every release.
pub type Spelling {
  pub readonly product: Frozen<Product>,
  pub readonly text: Text,
  pub readonly origin: Origin,
  pub readonly qualifiers: Set<Text>,
  pub readonly releases: List<Number>,
}
  claim @qualifiers == qualifiers_in(@text)
  claim @releases
    == if @origin is :alias and numbers_in(@product.name).size > 0 {
      numbers_in(@product.name) + numbers_in(@text)
    } else {
      numbers_in(@product.name)
    }

pub spec fn is_other_release(numbers: [Number], spelling: Spelling) -> Bool {
  numbers.size > 0 and spelling.releases.size > 0 and every number in numbers {
    every release in spelling.releases { not number.agrees_with(release) }
  }
}

// An unknown name holds a product if only its numbers kept it from being that one.
pub type Match = assigned(Spelling) | ambiguous(List<Spelling>) | unknown(Frozen<Product>?)

pub table Refusal  | message: Str {
  repeated_product | "that product is already listed"
  unlisted_product | "that publisher and product aren't in the list of supported versions"
  no_words         | "the name has no letters or digits"
}

pub type Catalog {
  publishers: Map<Text, Text>,
  products: Map<(Text, Text), Frozen<Product>>,
  spellings: Map<Text, List<Spelling>>,
}
  claim every key, similar in @spellings {
    similar.size > 0 and every spelling in similar { key_in(spelling.text) == key }
  }

pub fn Catalog.new() -> Catalog {
  Catalog { publishers: Map(), products: Map(), spellings: Map() }
}

// A product is known by its own name, with or without its publisher's in front.
pub fn Catalog.add_product(edit self, take listed: Product) {
  key = product_key(listed.publisher, listed.name)
  if @products.has(key) { fail Refusal.repeated_product }
  listed.publisher = @publishers.get_or_insert(key.0, listed.publisher)
  product = Frozen.of(listed)
  @add_spelling(product, product.name, :product_name)
  @add_spelling(product, "{product.publisher} {product.name}", :product_name)
  @products[key] = product
}

pub fn Catalog.add_alias(edit self, alias: Str, publisher: Str, name: Str) {
  product = @products.get(product_key(publisher, name)) else fail Refusal.unlisted_product
  @add_spelling(product, alias, :alias)
}

fn product_key(publisher: Str, name: Str) -> (Text, Text) {
  (unicode.name_key(publisher), unicode.name_key(name))
}

fn Catalog.add_spelling(edit self, product: Frozen<Product>, text: Str, origin: Origin) {
  name = Name.of(text)
  if name.key.is_empty() { fail Refusal.no_words }
  var releases = Name.of(product.name).numbers()
  if origin is :alias and not releases.is_empty() { releases += name.numbers() }
  edit known = @spellings.get_or_insert(name.key, [])
  spelling = Spelling { product, text, origin, qualifiers: name.qualifiers(), releases }
  if not known.any(earlier => spelling.repeats(earlier)) { known.push(spelling) }
}

fn Spelling.repeats(self, earlier: Spelling) -> Bool {
  @product == earlier.product
    and @qualifiers == earlier.qualifiers
    and @releases.all(release => earlier.releases.any(other => other.parts == release.parts))
}

pub fn Catalog.resolve(self, name: Name) -> Match {
  claim if result is :assigned(chosen) { key_in(chosen.text) == name.key }

  similar = @spellings.get(name.key) else return :unknown(none)
  outcome = decide(contenders(similar, name.qualifiers()))

  // This comes last, so that ruling out one product never gives an ambiguous name to another.
  if outcome is :assigned(chosen) {
    check_release(chosen, similar, name.numbers())
  } else {
    outcome
  }
}

// Any alias of the chosen product that the name matches can have the number that agrees.
fn check_release(chosen: Spelling, similar: [Spelling], numbers: [Number]) -> Match {
  claim match result {
    :assigned(spelling) =>
      spelling.product == chosen.product and not is_other_release(numbers, spelling)
    :ambiguous(_) => false
    :unknown(product) => product == chosen.product and every spelling in similar {
      if spelling.product == chosen.product { is_other_release(numbers, spelling) }
    }
  }

  if chosen.admits(numbers) { return :assigned(chosen) }
  alias = similar.first_where(other => other.product == chosen.product and other.admits(numbers))
    else return :unknown(chosen.product)
  :assigned(alias)
}

fn Spelling.admits(self, numbers: [Number]) -> Bool {
  @releases.is_empty()
    or numbers.is_empty()
    or numbers.any(number => @releases.any(release => number.agrees_with(release)))
}

// Noise can be all that tells two products apart, as it is for Acrobat and Acrobat Pro. So a
// spelling drops out if the name has all the qualifiers of a different one, and has none that only
// this one would explain.
fn contenders(similar: [Spelling], qualifiers: Set<Text>) -> List<Spelling> {
  fitting = similar.filter(spelling => qualifiers.has_all(spelling.qualifiers))
  similar.filter(spelling => {
    explained = spelling.qualifiers.intersection(qualifiers)
    not fitting.any(
      rival => rival.qualifiers != spelling.qualifiers and rival.qualifiers.has_all(explained)
    )
  })
}

fn decide(candidates: [Spelling]) -> Match {
  claim (result is :unknown(_)) == candidates.is_empty()

  // A name is never given to one product while it could be another's.
  claim if result is :assigned(chosen) {
    every candidate in candidates { candidate.product == chosen.product }
  }

  // It's held back only if there really are two.
  claim if result is :ambiguous(_) {
    any candidate in candidates { candidate.product != candidates[0].product }
  }

  first = candidates.first() else return :unknown(none)
  if candidates.all(other => other.product == first.product) { return :assigned(first) }
  :ambiguous(candidates)
}
