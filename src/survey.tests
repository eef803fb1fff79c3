import ./fixtures { machine_with }

test "a machine is flagged only below the supported version" {
  expect machine_with([("Firefox", each("114.9", "99", "115.0b9"))]).is_flagged()
  expect not machine_with([("Firefox", each("115", "v115,0,0", "115.0.1", "1000"))]).is_flagged()
}

test "several versions count once, under the oldest" {
  var programs = [("Firefox", "120"), ("火狐", "99"), ("Firefox (de)", "102"), ("Firefox", "?")]
  programs.rotate_left(each(0..4))
  computer = machine_with(programs)
  expect computer.is_flagged()
  expect computer.holdings is [only]
    and only.installs.size == 4
    and only.counted.written_version == "99"
}

test "an unreadable version is neither behind nor supported" {
  computer = machine_with([("Firefox", "120"), ("Firefox", "")])
  expect not computer.is_flagged() and computer.holdings[0].standing() is :unreadable
}

test "unassigned names are kept, and flag nothing" {
  computer = machine_with([("Reader", "1"), ("Mystery", "1"), ("Reader", "2")])
  expect not computer.is_flagged()
  expect computer.holdings.map(holding => holding.subject())
    == [:unassigned("Reader"), :unassigned("Mystery")]
}
