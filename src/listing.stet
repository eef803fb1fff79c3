// The supported list, whose rows are gathered into products.
import ./letters
import ./name_numbers { Number }
import ./names { Name }
import ./support { Support }

pub data Product { publisher: Text, name: Text, support: Support }

pub fn Product.full_name(self) -> Text { "{@name} ({@publisher})" }

pub fn Product.without_brand(self, name: Name) -> Name {
  name.without_brand_numbers(Name.of(@publisher), Name.of(@name))
}

// The numbers in a name that could say which release of this product it is.
pub fn Product.numbers_of(self, name: Name) -> List<Number> { @without_brand(name).numbers() }

pub spec fn Product.numbers_in(self, raw: Str) -> List<Number> {
  opaque
  @numbers_of(Name.of(raw))
}

pub table Refusal  | message: Str {
  unlisted_product | "that publisher and product aren't in the list of supported versions"
  no_words         | "the name has no letters or digits"
}

// Splits a product's name or an alias. One with no words would match every raw name that has none.
pub fn name_with_words(text: Str) -> Name {
  name = Name.of(text)
  if name.key.is_empty() { fail Refusal.no_words }
  name
}

// A product is known by its own name, with or without its publisher's in front.
pub fn Product.own_names(self) -> [Text; 2] {
  claim result.has(@name) and result.has("{@publisher} {@name}")

  [@name, "{@publisher} {@name}"]
}

pub fn product_key(publisher: Str, name: Str) -> (Text, Text) {
  (letters.name_key(publisher), letters.name_key(letters.with_plain_numbers(name)))
}

pub type Listing { pub readonly products: Map<(Text, Text), Frozen<Product>> }

pub fn Listing.new() -> Listing { Listing { products: Map() } }

// A product's later rows have to be for other lines, or Support.merged refuses them.
pub fn Listing.add(edit self, row: Product) {
  // A product's first row goes in as it is.
  claim if succeeds and not (old @products).has(product_key(row.publisher, row.name)) {
    @products.get(product_key(row.publisher, row.name)) is some(added) and added.value == row
  }

  key = product_key(row.publisher, row.name)
  if edit @products.get(key) is some(earlier) {
    earlier = Frozen.of(earlier.merged(row))
  } else {
    // Catalog.of would fail for this too, but by then the row's place in its file isn't known.
    for text in row.own_names() { _ = name_with_words(text) }
    @products[key] = Frozen.of(row)
  }
}

// Capitals can change how a name is read, so the order of the rows mustn't choose them.
fn Product.merged(self, row: Product) -> Product {
  lowest = if row.support.lowest().is_below(@support.lowest()) { row } else { self }
  Product { publisher: lowest.publisher, name: lowest.name, support: @support.merged(row.support) }
}

// Spells each publisher as its first product does. Until the last row is in, that can still change.
pub fn Listing.spell_publishers_alike(edit self) {
  claim every key, listed in old @products {
    @products.get(key) is some(kept) and kept.name == listed.name and kept.support == listed.support
  }

  var publishers = Map<Text, Text>()
  for key, edit product in @products {
    publisher = publishers.get_or_insert(key.0, product.publisher)
    product.edit_value(own => { own.publisher = publisher })
  }
}

pub fn Listing.find(self, publisher: Str, name: Str) -> Frozen<Product> {
  @products.get(product_key(publisher, name)) else fail Refusal.unlisted_product
}
