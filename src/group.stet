// The tree from publisher to product, version, office and machine. A group's children are worked
// out when it's opened.
import ./install { Install, Standing }
import ./machine { Holding, Machine }
import ./survey { Survey }

part proofs/group

pub table Level | title: Str {
  company       | "Company"
  publisher     | "Publisher"
  product       | "Product"
  version       | "Version"
  office        | "Office"
  machine       | "Machine"
}

fn Level.below(self) -> Level? { Level.all.get(Int(self) + 1) }

// Unassigned names go under two headings beside the publishers, where each stands as a product.
pub type Section = assigned | ambiguous | unknown

// One machine's holding of one product.
pub type Member { pub readonly machine: Frozen<Machine>, at: Size } where at < machine.holdings.size

pub fn Member.holding(self) -> read Holding { @machine.holdings[@at] }

// These count machines. One that's behind isn't counted as unreadable too.
pub data Tally { machines: Int, behind: Int, unreadable: Int }

pub type Group {
  pub readonly level: Level,
  pub readonly section: Section,
  pub readonly label: Text,
  pub readonly members: List<Member>,
  pub readonly tally: Tally,
}
  // Each machine counts once, however many of the members are its own.
  claim @level is :company or @tally.machines == machine_names(@members).size
  claim @tally.behind == count_behind(@members)
  claim @tally.unreadable == count_unreadable(@members)

spec fn machine_names(members: [Member]) -> [Text] {
  claim result.all_distinct(name => name)
  claim every member in members { result.has(member.machine.name) }
  claim every name in result {
    any member in members { member.machine.name == name }
  }

  last = members.last() else return []
  earlier = machine_names(members[..members.size - 1])
  if earlier.has(last.machine.name) { earlier } else { earlier + [last.machine.name] }
}

spec fn has_standing(members: [Member], name: Text, standing: Standing) -> Bool {
  any member in members {
    member.machine.name == name and member.holding().standing() == standing
  }
}

spec fn count_behind(members: [Member]) -> Int {
  opaque
  machine_names(members).count(name => has_standing(members, name, :behind))
}

spec fn count_unreadable(members: [Member]) -> Int {
  opaque
  machine_names(members).count(
    name => has_standing(members, name, :unreadable) and not has_standing(members, name, :behind)
  )
}

pub fn Group.company(surveyed: Survey) -> Group {
  claim result.level is :company and are_holdings_of(result.members, surveyed.machines)

  // These are the totals at the top of the screen.
  claim result.tally.machines == surveyed.machines.size
  claim result.tally.behind == surveyed.machines.count(computer => computer.is_flagged())
  claim result.tally.unreadable
    == surveyed.machines.count(computer => is_only_unreadable(computer.value))

  var members = List<Member>()
  for computer in surveyed.machines {
    for at in 0..computer.holdings.size { members.push(Member { machine: computer, at }) }
  }

  proof counts_follow_machines(members, surveyed)

  // A machine with nothing installed is in no other group.
  tally = Tally { ..tally_of(members), machines: surveyed.machines.size }
  Group { level: :company, section: :assigned, label: "All software", tally, members }
}

spec fn are_holdings_of(members: [Member], machines: [Frozen<Machine>]) -> Bool {
  (every member in members {
    any computer in machines { identical(member.machine, computer) }
  })
    and every computer in machines {
      every at in 0..computer.holdings.size {
        any member in members { identical(member.machine, computer) and member.at == at }
      }
    }
}

spec fn is_only_unreadable(computer: Machine) -> Bool {
  not computer.is_flagged()
    and any holding in computer.holdings { holding.standing() is :unreadable }
}

pub fn Group.children(self) -> List<Frozen<Group>> {
  claim result.all_distinct(child => (child.section, child.label))
  claim every child in result {
    Int(child.level) == Int(@level) + 1 and not child.members.is_empty()
  }

  // Each child has just the members that belong under its heading, and no member is left out.
  claim every child in result {
    identical(
      child.members,
      @members.filter(member => member.belongs_under(child.level, child.section, child.label)),
    )
  }

  claim @level is :machine or every member in @members {
    any child in result {
      member.belongs_under(child.level, child.section, child.label)
    }
  }

  level = @level.below() else return []
  var children = List<Frozen<Group>>()
  by_heading = @members.group_by(member => (section_of(member), label_of(member, level)))
  for (section, label), members in take by_heading {
    invariant every child in children {
      identical(
        child.members,
        @members.filter(member => member.belongs_under(child.level, child.section, child.label)),
      )
    }

    prove every member in @members {
      member.belongs_under(level, section, label)
        == ((section_of(member), label_of(member, level)) == (section, label))
    }

    prove identical(
      members,
      @members.filter(member => (section_of(member), label_of(member, level)) == (section, label)),
    )
    prove identical(members, @members.filter(member => member.belongs_under(level, section, label)))
    children.push(Frozen.of(Group { level, section, label, tally: tally_of(members), members }))
  }

  children
}

spec fn Member.belongs_under(self, level: Level, section: Section, label: Text) -> Bool {
  counted = @holding().counted
  is_named_so = match counted.naming.outcome {
    :assigned(spelling) => section is :assigned
      and (level is not :publisher or label == spelling.product.publisher)
      and (level is not :product or label == spelling.product.name)
    :ambiguous(_) => section is :ambiguous
      and (level is not :publisher or label == "Unassigned: ambiguous")
      and (level is not :product or label == counted.naming.raw)
    :unknown(_) => section is :unknown
      and (level is not :publisher or label == "Unassigned: unknown")
      and (level is not :product or label == counted.naming.raw)
  }

  is_named_so
    and (level is not :version or label == counted.version_label())
    and (level is not :office or label == @machine.office)
    and (level is not :machine or label == @machine.name)
}

// One of the installs that the group is counted by. They all agree on what's at the group's level
// and above it.
pub fn Group.example(self) -> Frozen<Install> { @members[0].holding().counted }

fn section_of(member: Member) -> Section {
  match member.holding().counted.naming.outcome {
    :assigned(_) => :assigned
    :ambiguous(_) => :ambiguous
    :unknown(_) => :unknown
  }
}

fn label_of(member: Member, level: Level) -> Text {
  counted = member.holding().counted
  match level {
    :company => panic("the company is nobody's child")
    :publisher => match counted.naming.outcome {
      :assigned(spelling) => spelling.product.publisher
      :ambiguous(_) => "Unassigned: ambiguous"
      :unknown(_) => "Unassigned: unknown"
    }
    :product => counted.naming.subject_label()
    :version => counted.version_label()
    :office => member.machine.office
    :machine => member.machine.name
  }
}

fn tally_of(members: [Member]) -> Tally {
  claim result.machines == machine_names(members).size
  claim result.behind == count_behind(members)
  claim result.unreadable == count_unreadable(members)

  var worst = Map<Text, Standing>()
  for at, member in members {
    invariant worst.entry_list().map(entry => entry.key) == machine_names(members[..at])
    invariant every name, standing in worst { has_standing(members, name, standing) }
    invariant every done in members[..at] {
      worst.get(done.machine.name) is some(standing)
        and Int(standing) <= Int(done.holding().standing())
    }

    standing = member.holding().standing()
    edit so_far = worst.get_or_insert(member.machine.name, standing)
    if Int(standing) < Int(so_far) { so_far = standing }
  }

  prove every name, standing in worst {
    (standing is :behind) == has_standing(members, name, :behind)
  }

  prove every name, standing in worst {
    (standing is :unreadable)
      == (has_standing(members, name, :unreadable) and not has_standing(members, name, :behind))
  }

  Tally {
    machines: worst.size,
    behind: worst.count((_, standing) => standing is :behind),
    unreadable: worst.count((_, standing) => standing is :unreadable),
  }
}
