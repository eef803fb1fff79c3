// The products that the analyst knows, and every spelling of their names.
import ./listing { Listing, Product, name_with_words, product_key }
import ./matching { Match, Origin, Spelling }
import ./names { Name, key_in, qualifiers_in }

// `spellings` are filed under the key of their text.
pub type Catalog { listed: Listing, spellings: Map<Text, List<Spelling>> }
  claim every key, similar in @spellings {
    similar.size > 0 and every spelling in similar { key_in(spelling.text) == key }
  }
  // A later product or alias never displaces an earlier one, which could hide an ambiguity.
  claim every method { keeps_spellings(old @spellings, @spellings) }

spec fn keeps_spellings(
  before: Map<Text, List<Spelling>>,
  after: Map<Text, List<Spelling>>,
) -> Bool {
  every key, earlier in before {
    after.get(key) is some(later)
      and earlier.size <= later.size
      and identical(later[..earlier.size], earlier)
  }
}

spec fn Catalog.knows(self, text: Str, product: Frozen<Product>) -> Bool {
  @spellings.get(key_in(text)) is some(similar) and any spelling in similar {
    spelling.product == product and spelling.qualifiers == qualifiers_in(text)
  }
}

spec fn Catalog.knows_own_names(self, product: Frozen<Product>) -> Bool {
  product.own_names() returns _ and every text in product.own_names() { @knows(text, product) }
}

// A product's spellings all share it, so the listing needs all of its rows first.
pub fn Catalog.of(take listed: Listing) -> Catalog {
  claim if succeeds {
    every key, product in (old listed).products {
      result.listed.products.get(key) is some(added)
        and added.name == product.name
        and added.support == product.support
        and result.knows_own_names(added)
    }
  }

  listed.spell_publishers_alike()
  var known = Catalog { listed, spellings: Map() }
  products = known.listed.products.values()
  for at, product in products {
    invariant every done in products[..at] { known.knows_own_names(done) }

    for text in product.own_names() { known.add_spelling(product, text, :product_name) }
  }

  known
}

pub fn Catalog.add_alias(edit self, alias: Str, publisher: Str, name: Str) {
  claim if succeeds {
    @listed.products.get(product_key(publisher, name)) is some(named) and @knows(alias, named)
  }

  product = @listed.find(publisher, name)
  @add_spelling(product, alias, :alias)
}

fn Catalog.add_spelling(edit self, product: Frozen<Product>, text: Str, origin: Origin) {
  claim if succeeds { @knows(text, product) }

  name = name_with_words(text)
  spelling = Spelling.of(product, text, name, origin)
  edit known = @spellings.get_or_insert(name.key, [])
  if not known.any(earlier => spelling.repeats(earlier)) { known.push(spelling) }
}

pub fn Catalog.resolve(self, name: Name) -> Match {
  // The choice is made among all the spellings that have the name's key, and no others.
  claim (result is :unknown(none)) == not @spellings.has(name.key)
  claim if @spellings.get(name.key) is some(similar) {
    identical(result, matching.choose(similar, name))
  }

  claim if result is :assigned(chosen) { key_in(chosen.text) == name.key }

  similar = @spellings.get(name.key) else return :unknown(none)
  matching.choose(similar, name)
}

pub fn Catalog.considered_in(self, name: Name) -> Set<Text> {
  similar = @spellings.get(name.key) else return Set()
  matching.considered(similar, name)
}
