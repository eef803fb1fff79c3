// Why counting the company's members by name comes to the same as counting its machines.
part of group

proof fn counts_follow_machines(members: [Member], surveyed: Survey) {
  require are_holdings_of(members, surveyed.machines)
  claim count_behind(members) == surveyed.machines.count(computer => computer.is_flagged())
  claim count_unreadable(members)
    == surveyed.machines.count(computer => is_only_unreadable(computer.value))

  machines = surveyed.machines

  // A tally tells machines apart by name, which works because no two share one.
  prove machines.all_distinct(computer => computer.name)
  prove every at, computer in machines {
    has_standing(members, computer.name, :behind) == computer.is_flagged()
  } by {
    standings_follow_machine(members, machines, at, :behind)
  }

  prove every at, computer in machines {
    has_standing(members, computer.name, :unreadable)
      == any holding in computer.holdings { holding.standing() is :unreadable }
  } by {
    standings_follow_machine(members, machines, at, :unreadable)
  }

  names = machine_names(members)
  counts_agree(
    names,
    name => has_standing(members, name, :behind),
    machines,
    computer => computer.name,
    computer => computer.is_flagged(),
  )
  counts_agree(
    names,
    name => has_standing(members, name, :unreadable) and not has_standing(members, name, :behind),
    machines,
    computer => computer.name,
    computer => is_only_unreadable(computer.value),
  )
}

proof fn standings_follow_machine(
  members: [Member],
  machines: [Frozen<Machine>],
  at: Int,
  standing: Standing,
) {
  require are_holdings_of(members, machines), machines.all_distinct(computer => computer.name)
  require 0 <= at < machines.size
  claim has_standing(members, machines[at].name, standing)
    == any holding in machines[at].holdings { holding.standing() == standing }
}

// Two counts are equal if they pick out the same names, and neither list has a name twice.
proof fn counts_agree<T: Exact>(
  names: [Text],
  f: fn(Text) -> Bool,
  items: [T],
  name_of: fn(T) -> Text,
  g: fn(T) -> Bool,
) {
  require names.all_distinct(name => name), items.all_distinct(name_of)
  require every name in names {
    if f(name) {
      any item in items { name_of(item) == name and g(item) }
    }
  }

  require every item in items {
    if g(item) { names.has(name_of(item)) and f(name_of(item)) }
  }

  claim names.count(f) == items.count(g)

  filter_is(names, f)
  filter_is(items, g)
  pigeonhole(items.filter(g), name_of, names.filter(f))
  pigeonhole(names.filter(f), name => name, items.filter(g).map(name_of))
}
