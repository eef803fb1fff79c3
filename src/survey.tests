import ./fixtures { fleet_of, row, small_catalog }

fn machine_with(programs: [(Str, Str)]) -> Frozen<Machine> {
  rows = programs.map(((name, written)) => row("pc1", "Oslo", 1, name, written))
  Survey.of(fleet_of(rows), small_catalog()).machines[0]
}

test "a machine is flagged only below the supported version" {
  expect machine_with([("Firefox", each("114.9", "99", "115.0b9"))]).is_flagged()
  expect not machine_with([("Firefox", each("115", "v115,0,0", "115.0.1", "1000"))]).is_flagged()
}

test "several versions count once, under the oldest" {
  var programs = [("Firefox", "120"), ("火狐", "99"), ("Firefox (de)", "102"), ("Firefox", "?")]
  programs.rotate_left(each(0..4))
  computer = machine_with(programs)
  expect computer.is_flagged()
  expect computer.holdings is [only]
    and only.installs.size == 4
    and only.counted.written_version == "99"
}

test "an unreadable version is neither behind nor supported" {
  computer = machine_with([("Firefox", "120"), ("Firefox", "")])
  expect not computer.is_flagged() and computer.holdings[0].standing() is :unreadable
}

test "unassigned names are kept, and flag nothing" {
  computer = machine_with([("Reader", "1"), ("Mystery", "1"), ("Reader", "2")])
  expect not computer.is_flagged()
  expect computer.holdings.map(holding => holding.subject())
    == [:unassigned("Reader"), :unassigned("Mystery")]
}

test "offices are compared without case, and a disagreement shows" {
  rows = [("a", "Rome"), ("b", "ROME"), ("b", ""), ("c", "rome"), ("c", "Oslo"), ("d", "")].map(
    ((name, office)) => row(name, office, 1, "Firefox", "120")
  )
  offices = Survey.of(fleet_of(rows), small_catalog()).machines.map(computer => computer.office)
  expect offices == ["Rome", "Rome", "Oslo + Rome", "(no office)"]
}

test "an office's case is ignored in any alphabet" {
  rows = [row("a", "Москва", 1, "Firefox", "1"), row("b", "МОСКВА", 1, "Firefox", "1")]
  expect Survey.of(fleet_of(rows), small_catalog()).machines[1].office == "Москва"
}

test "a cell that lists a new version and an old one isn't supported" {
  expect machine_with([("Firefox", "120.0; 99.0")]).holdings[0].standing() == :unreadable
}

test "a Turkish machine that was updated isn't flagged for an old inventory in capitals" {
  rows = [row("İZMİR-1", "İZMİR", 1, "Firefox", "99"), row("İzmir-1", "İzmir", 2, "Firefox", "120")]
  expect Survey.of(fleet_of(rows), small_catalog()).machines.map(computer => computer.is_flagged())
    == [false]
}
