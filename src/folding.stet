// The raw names that were folded into a group, and the reason for each.
import ./catalog { Spelling }
import ./group { Member }
import ./install { Naming }
import ./names { Name, Noise }

// `versions` are as the machines wrote them.
pub data Folded { naming: Frozen<Naming>, machines: Int = 0, versions: Set<Text> = Set() }

pub fn names_in(members: [Member]) -> List<Folded> {
  var found = Map<Text, Folded>()
  for member in members {
    installs = member.holding().installs
    for at, one in installs {
      raw = one.naming.raw
      edit folded = found.get_or_insert_by(raw, () => Folded { naming: one.naming })
      folded.versions.add(one.written_version)
      if not installs[..at].any(earlier => earlier.naming.raw == raw) { folded.machines += 1 }
    }
  }

  found.values()
}

// Says what the name matched, and then what was set aside to get there.
pub fn reason(naming: Naming) -> Text {
  (verdict, matched) = match naming.outcome {
    :assigned(spelling) => (source(spelling), some(spelling))
    :ambiguous(spellings) => {
      choices = spellings.map(spelling => "{spelling.product.full_name()} by {source(spelling)}")
      ("could be {choices.join(", or ")}", none)
    }
    :unknown(some(product)) => ("not {product.full_name()}: the numbers differ", none)
    :unknown(none) => ("no product or alias is \"{naming.parts.core}\"", none)
  }

  var clauses: List<Text> = [verdict], ignored = List<Text>()
  for piece in naming.parts.noise {
    if naming.outcome is :unknown(some(_)) and piece.number is not none { continue }
    words = "{piece.kind.name} \"{piece.written}\""
    agrees = matched is some(spelling) and is_confirmed(piece, spelling)
    if agrees { clauses.push("{words} agrees") } else { ignored.push(words) }
  }

  if matched is some(spelling) and Name.of(spelling.text).core != naming.parts.core {
    ignored.push("case, accents or punctuation")
  }

  if not ignored.is_empty() { clauses.push("ignored {ignored.join(", ")}") }
  clauses.join("; ")
}

fn is_confirmed(piece: Noise, spelling: Spelling) -> Bool {
  number = piece.number else return piece.qualifiers.any(one => spelling.qualifiers.has(one))
  expected = spelling.releases + Name.of(spelling.text).numbers()
  expected.any(other => number.agrees_in_full(other))
}

fn source(spelling: Spelling) -> Text {
  match spelling.origin {
    :product_name => "product name \"{spelling.text}\""
    :alias => "alias \"{spelling.text}\""
  }
}
