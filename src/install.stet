// One reported program, judged against the catalog.
import ./catalog { Catalog }
import ./letters { visible_part }
import ./listing { Product }
import ./matching { Match }
import ./names { Name, key_in }
import ./numbering { Numbering }
import ./support { Line, Lines }
import ./version { Version }

// A raw name, and what became of it. Only its visible part is matched, but it's shown whole, since
// an invisible character can shape the letters around it.
pub type Naming {
  pub readonly raw: Text,
  pub readonly visible: Text,
  pub readonly parts: Name,
  pub readonly outcome: Match,
  pub readonly considered: Set<Text>,
  pub readonly numbering: Numbering,
}
  claim @visible == visible_part(@raw)
  claim is_split_from(@parts, @visible)
  claim @numbering == numbering_for(@outcome, @visible)
  // An assigned name differs only in noise from the spelling that it matched.
  claim if @outcome is :assigned(spelling) { key_in(spelling.text) == key_in(@visible) }
  // A name that has numbers is counted as a numbered product only if one of them agrees, with the
  // product's or with that of the alias that it matched.
  claim if @outcome is :assigned(spelling) {
    spelling.product.numbers_in(@visible).is_empty()
      or spelling.product.numbers_in(spelling.product.name).is_empty()
      or share_a_number(spelling.product.value, @visible, spelling.product.name)
      or (spelling.origin is :alias
        and share_a_number(spelling.product.value, @visible, spelling.text))
  }

spec fn share_a_number(product: Product, a: Str, b: Str) -> Bool {
  opaque
  any number in product.numbers_in(a) {
    any other in product.numbers_in(b) { number.agrees_with(other) }
  }
}

spec fn is_split_from(parts: Name, raw: Str) -> Bool {
  opaque
  parts == Name.of(raw)
}

// Every copy of a product is numbered as its listed name says, whatever the machine calls it.
pub fn numbering_for(outcome: Match, raw: Str) -> Numbering {
  Numbering.of(if outcome is :assigned(spelling) { spelling.product.name } else { raw })
}

pub fn Naming.of(raw: Str, known: Catalog) -> Naming {
  claim result.raw == raw and result.is_resolved_by(known)

  visible = visible_part(raw)
  parts = Name.of(visible)
  outcome = known.resolve(parts)
  numbering = numbering_for(outcome, visible)
  Naming { raw, visible, parts, outcome, considered: known.considered_in(parts), numbering }
}

pub spec fn Naming.is_resolved_by(self, known: Catalog) -> Bool {
  opaque
  identical(@outcome, known.resolve(@parts))
}

// What a machine counts once for. An unassigned name stands for itself.
pub type Subject = product(Frozen<Product>) | unassigned(Text)

pub fn Naming.subject(self) -> Subject {
  if @outcome is :assigned(spelling) { :product(spelling.product) } else { :unassigned(@raw) }
}

// Two names are counted together just if they have one product, or are the same unassigned name.
pub proof fn subjects_follow_products(a: Naming, b: Naming) {
  claim (a.subject() == b.subject())
    == if a.outcome is :assigned(first) {
      b.outcome is :assigned(second) and first.product == second.product
    } else {
      b.outcome is not :assigned(_) and a.raw == b.raw
    }
}

pub fn Naming.product(self) -> Frozen<Product>? {
  if @outcome is :assigned(spelling) { spelling.product } else { none }
}

pub fn Naming.lines(self) -> read Lines? {
  if @outcome is :assigned(spelling) and spelling.product.support is :by_line(lines) {
    lines
  } else {
    none
  }
}

pub fn Naming.subject_label(self) -> Str {
  if @outcome is :assigned(spelling) { spelling.product.name } else { @raw }
}

// The most urgent comes first.
pub type Standing = behind | unreadable | supported | unassigned

pub type Install {
  pub readonly naming: Frozen<Naming>,
  pub readonly written_version: Text,
  pub readonly version: Version?,
  pub readonly standing: Standing,
}
  claim is_read_from(@version, @written_version, @naming.value)
  claim (@standing is :behind) == is_too_old(@naming.outcome, @version)
  claim if @standing is :supported { @version is not none and @naming.outcome is :assigned(_) }
  claim (@standing is :unreadable) == (@version is none and @naming.outcome is :assigned(_))
  claim (@standing is :unassigned) == (@naming.outcome is not :assigned(_))

spec fn is_read_from(installed: Version?, written: Str, naming: Naming) -> Bool {
  opaque
  installed == naming.numbering.read(written, naming.parts.updates)
}

pub spec fn is_too_old(outcome: Match, installed: Version?) -> Bool {
  outcome is :assigned(spelling)
    and installed is some(found)
    and found.is_below(spelling.product.support.needed_by(found))
}

pub fn Install.new(naming: Frozen<Naming>, written_version: Str) -> Install {
  claim identical(result.naming, naming) and result.written_version == written_version

  installed = naming.numbering.read(written_version, naming.parts.updates)
  Install {
    naming,
    written_version,
    version: installed,
    standing: judge(naming.outcome, installed),
  }
}

pub fn Install.version_label(self) -> Text { @version?.label() else "unreadable" }

// It's none for an unassigned name, or if the product has lines and the version can't be read.
pub fn Install.needed(self) -> Version? {
  claim (@standing is :behind)
    == (@version is some(found) and result is some(needed) and found.is_below(needed))

  product = try @naming.product()
  if product.support is :since(oldest) { oldest } else { product.support.needed_by(try @version) }
}

pub fn Install.line(self) -> Line? { (try @naming.lines()).line_of(try @version) }

pub fn Install.is_above_every_line(self) -> Bool {
  @naming.lines() is some(lines) and @version is some(found) and lines.are_passed_by(found)
}

fn judge(outcome: Match, installed: Version?) -> Standing {
  :assigned(spelling) = outcome else return :unassigned
  found = installed else return :unreadable
  if found.is_below(spelling.product.support.needed_by(found)) { :behind } else { :supported }
}
