// The tree from publisher to product, version, office and machine. A group's children are worked
// out when it's opened.
import ./install { Install, Standing }
import ./machine { Holding, Machine }
import ./survey { Survey }

pub table Level | title: Str {
  company       | "Company"
  publisher     | "Publisher"
  product       | "Product"
  version       | "Version"
  office        | "Office"
  machine       | "Machine"
}

fn Level.below(self) -> Level? { Level.all.get(Int(self) + 1) }

// Unassigned names go under two headings beside the publishers, where each stands as a product.
pub type Section = assigned | ambiguous | unknown

// One machine's holding of one product.
pub type Member { pub readonly machine: Frozen<Machine>, at: Size } where at < machine.holdings.size

pub fn Member.holding(self) -> read Holding { @machine.holdings[@at] }

// These count machines. One that's behind isn't counted as unreadable too.
pub data Tally { machines: Int, behind: Int, unreadable: Int }

pub type Group {
  pub readonly level: Level,
  pub readonly section: Section,
  pub readonly label: Text,
  pub readonly members: List<Member>,
  pub readonly tally: Tally,
}

pub fn Group.company(surveyed: Survey) -> Group {
  var members = List<Member>()
  for computer in surveyed.machines {
    for at in 0..computer.holdings.size { members.push(Member { machine: computer, at }) }
  }

  // A machine with nothing installed is in no other group.
  tally = Tally { ..tally_of(members), machines: surveyed.machines.size }
  Group { level: :company, section: :assigned, label: "All software", tally, members }
}

pub fn Group.children(self) -> List<Frozen<Group>> {
  level = @level.below() else return []
  var children = List<Frozen<Group>>()
  by_heading = @members.group_by(member => (section_of(member), label_of(member, level)))
  for (section, label), members in take by_heading {
    children.push(Frozen.of(Group { level, section, label, tally: tally_of(members), members }))
  }

  children
}

// One of the installs that the group is counted by. They all agree on what's at the group's level
// and above it.
pub fn Group.example(self) -> Frozen<Install> { @members[0].holding().counted }

fn section_of(member: Member) -> Section {
  match member.holding().counted.naming.outcome {
    :assigned(_) => :assigned
    :ambiguous(_) => :ambiguous
    :unknown(_) => :unknown
  }
}

fn label_of(member: Member, level: Level) -> Text {
  counted = member.holding().counted
  match level {
    :company => panic("the company is nobody's child")
    :publisher => match counted.naming.outcome {
      :assigned(spelling) => spelling.product.publisher
      :ambiguous(_) => "Unassigned: ambiguous"
      :unknown(_) => "Unassigned: unknown"
    }
    :product => counted.naming.subject_label()
    :version => counted.version_label()
    :office => member.machine.office
    :machine => member.machine.name
  }
}

fn tally_of(members: [Member]) -> Tally {
  var worst = Map<Text, Standing>()
  for member in members {
    standing = member.holding().standing()
    edit so_far = worst.get_or_insert(member.machine.name, standing)
    if Int(standing) < Int(so_far) { so_far = standing }
  }

  Tally {
    machines: worst.size,
    behind: worst.count((_, standing) => standing is :behind),
    unreadable: worst.count((_, standing) => standing is :unreadable),
  }
}
