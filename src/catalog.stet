// The products that the analyst knows, and every spelling of their names.
import ./letters
import ./matching { Match, Origin, Spelling }
import ./names { Name, Number, key_in, qualifiers_in }
import ./support { Support }

pub data Product { publisher: Text, name: Text, support: Support }

pub fn Product.full_name(self) -> Text { "{@name} ({@publisher})" }

pub fn Product.without_brand(self, name: Name) -> Name {
  name.without_brand_numbers(Name.of(@publisher), Name.of(@name))
}

// The numbers in a name that could say which release of this product it is.
pub fn Product.numbers_of(self, name: Name) -> List<Number> { @without_brand(name).numbers() }

pub spec fn Product.numbers_in(self, raw: Str) -> List<Number> {
  opaque
  @numbers_of(Name.of(raw))
}

pub table Refusal  | message: Str {
  repeated_product | "that product is already listed"
  unlisted_product | "that publisher and product aren't in the list of supported versions"
  no_words         | "the name has no letters or digits"
}

// The rows of the supported list, gathered into products. A catalog's spellings share their
// product, so it needs all of its lines before it goes in.
pub type Listing { products: Map<(Text, Text), Product> }

pub fn Listing.new() -> Listing { Listing { products: Map() } }

pub fn Listing.add(edit self, take row: Product) {
  key = product_key(row.publisher, row.name)
  if edit @products.get(key) is some(earlier) {
    merged = earlier.support.merged(row.support)

    // Capitals can change how a name is read, so the order of the rows mustn't choose them.
    if row.support.lowest().is_below(earlier.support.lowest()) { earlier = row }
    earlier.support = merged
  } else {
    // A name that the catalog would refuse is refused now, while its row is known.
    for text in [row.name, "{row.publisher} {row.name}"] { _ = with_words(text) }
    @products[key] = row
  }
}

pub fn Listing.catalog(self) -> Catalog {
  var known = Catalog.new()
  for _, listed in @products { known.add_product(listed) }
  known
}

fn with_words(text: Str) -> Name {
  name = Name.of(text)
  if name.key.is_empty() { fail Refusal.no_words }
  name
}

pub type Catalog {
  publishers: Map<Text, Text>,
  products: Map<(Text, Text), Frozen<Product>>,
  spellings: Map<Text, List<Spelling>>,
}
  claim every key, similar in @spellings {
    similar.size > 0 and every spelling in similar { key_in(spelling.text) == key }
  }
  // A later product or alias never displaces an earlier one, which could hide an ambiguity.
  claim every method { keeps_spellings(old @spellings, @spellings) }

spec fn keeps_spellings(
  before: Map<Text, List<Spelling>>,
  after: Map<Text, List<Spelling>>,
) -> Bool {
  every key, earlier in before {
    after.get(key) is some(later)
      and earlier.size <= later.size
      and identical(later[..earlier.size], earlier)
  }
}

spec fn Catalog.knows(self, text: Str, product: Frozen<Product>) -> Bool {
  @spellings.get(key_in(text)) is some(similar) and any spelling in similar {
    spelling.product == product and spelling.qualifiers == qualifiers_in(text)
  }
}

pub fn Catalog.new() -> Catalog {
  Catalog { publishers: Map(), products: Map(), spellings: Map() }
}

// A product is known by its own name, with or without its publisher's in front.
pub fn Catalog.add_product(edit self, take listed: Product) {
  claim if succeeds {
    @products.get(product_key(old listed.publisher, old listed.name)) is some(added)
      and added.name == old listed.name
      and added.support == old listed.support
      and @knows(added.name, added)
      and @knows("{added.publisher} {added.name}", added)
  }

  key = product_key(listed.publisher, listed.name)
  if @products.has(key) { fail Refusal.repeated_product }
  listed.publisher = @publishers.get_or_insert(key.0, listed.publisher)
  product = Frozen.of(listed)
  @add_spelling(product, product.name, :product_name)
  @add_spelling(product, "{product.publisher} {product.name}", :product_name)
  @products[key] = product
}

pub fn Catalog.add_alias(edit self, alias: Str, publisher: Str, name: Str) {
  claim if succeeds {
    @products.get(product_key(publisher, name)) is some(named) and @knows(alias, named)
  }

  product = @products.get(product_key(publisher, name)) else fail Refusal.unlisted_product
  @add_spelling(product, alias, :alias)
}

fn product_key(publisher: Str, name: Str) -> (Text, Text) {
  (letters.name_key(publisher), letters.name_key(letters.with_plain_numbers(name)))
}

fn Catalog.add_spelling(edit self, product: Frozen<Product>, text: Str, origin: Origin) {
  claim if succeeds { @knows(text, product) }

  name = with_words(text)
  spelling = Spelling.of(product, text, name, origin)
  edit known = @spellings.get_or_insert(name.key, [])
  if not known.any(earlier => spelling.repeats(earlier)) { known.push(spelling) }
}

pub fn Catalog.resolve(self, name: Name) -> Match {
  // The choice is made among all the spellings that have the name's key, and no others.
  claim (result is :unknown(none)) == not @spellings.has(name.key)
  claim if @spellings.get(name.key) is some(similar) {
    identical(result, matching.choose(similar, name))
  }

  claim if result is :assigned(chosen) { key_in(chosen.text) == name.key }

  similar = @spellings.get(name.key) else return :unknown(none)
  matching.choose(similar, name)
}

pub fn Catalog.considered_in(self, name: Name) -> Set<Text> {
  similar = @spellings.get(name.key) else return Set()
  matching.considered(similar, name)
}
