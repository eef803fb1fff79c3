// The raw names that were folded into a group, and the reason for each.
import ./group { Member }
import ./install { Install, Naming }
import ./matching { Spelling }
import ./names { Name, Noise }

// `versions` are as the machines wrote them.
pub data Folded { naming: Frozen<Naming>, machines: Int = 0, versions: Set<Text> = Set() }

pub fn names_in(members: [Member]) -> List<Folded> {
  claim result.all_distinct(folded => folded.naming.raw)

  // Every name in the group is listed, with each version that it was reported at.
  claim every member in members {
    every one in member.holding().installs {
      any folded in result {
        folded.naming.raw == one.naming.raw and folded.versions.has(one.written_version)
      }
    }
  }

  // No other name is.
  claim every folded in result { is_named_in(members, folded.naming) }

  var found = Map<Text, Folded>()
  for index, member in members {
    invariant is_filed_by_name(found, members)
    invariant every done in members[..index] { has_all(found, done.holding().installs) }

    installs = member.holding().installs
    for at, one in installs {
      invariant is_filed_by_name(found, members) and has_all(found, installs[..at])
      invariant every done in members[..index] { has_all(found, done.holding().installs) }

      raw = one.naming.raw
      edit folded = found.get_or_insert_by(raw, () => Folded { naming: one.naming })
      folded.versions.add(one.written_version)
      if not installs[..at].any(earlier => earlier.naming.raw == raw) { folded.machines += 1 }
    }
  }

  found.values()
}

spec fn is_named_in(members: [Member], naming: Frozen<Naming>) -> Bool {
  any member in members {
    any one in member.holding().installs { identical(one.naming, naming) }
  }
}

spec fn is_filed_by_name(found: Map<Text, Folded>, members: [Member]) -> Bool {
  every raw, folded in found {
    folded.naming.raw == raw and is_named_in(members, folded.naming)
  }
}

spec fn has_all(found: Map<Text, Folded>, installs: [Frozen<Install>]) -> Bool {
  every one in installs {
    found.get(one.naming.raw) is some(folded) and folded.versions.has(one.written_version)
  }
}

// Says what the name matched, and then what was set aside to get there.
pub fn reason(naming: Naming) -> Text {
  (verdict, matched) = match naming.outcome {
    :assigned(spelling) => (source(spelling), some(spelling))
    :ambiguous(spellings) => {
      choices = spellings.map(spelling => "{spelling.product.full_name()} by {source(spelling)}")
      ("could be {choices.join(", or ")}", none)
    }
    :unknown(some(product)) => ("not {product.full_name()}: the numbers differ", none)
    :unknown(none) => ("no product or alias is \"{naming.parts.core}\"", none)
  }

  var clauses: List<Text> = [verdict], ignored = List<Text>()
  parts = matched?.product.without_brand(naming.parts) else naming.parts
  for piece in parts.noise {
    if naming.outcome is :unknown(some(_)) and piece.number is not none { continue }
    words = "{piece.kind.name} \"{piece.written}\""
    if matched is some(spelling) and is_confirmed(piece, spelling) {
      clauses.push("{words} agrees")
    } else if piece.qualifiers.any(one => naming.considered.has(one)) {
      clauses.push("considered {words}")
    } else {
      ignored.push(words)
    }
  }

  if matched is some(spelling) and Name.of(spelling.text).core != naming.parts.core {
    ignored.push("case, accents or punctuation")
  }

  if not ignored.is_empty() { clauses.push("ignored {ignored.join(", ")}") }
  clauses.join("; ")
}

fn is_confirmed(piece: Noise, spelling: Spelling) -> Bool {
  number = piece.number else return piece.qualifiers.any(one => spelling.qualifiers.has(one))
  expected = spelling.releases + Name.of(spelling.text).numbers()
  expected.any(other => number.agrees_in_full(other))
}

fn source(spelling: Spelling) -> Text {
  match spelling.origin {
    :product_name => "product name \"{spelling.text}\""
    :alias => "alias \"{spelling.text}\""
  }
}
