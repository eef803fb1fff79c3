import ./fixtures { catalog_of, machine_with, product, row, survey_of, verdict }

test "a machine is flagged only below the supported version" {
  expect machine_with([("Firefox", each("114.9", "99", "115.0b9"))]).is_flagged()
  expect not machine_with([("Firefox", each("115", "v115,0,0", "115.0.1", "1000"))]).is_flagged()
}

test "several versions count once, under the oldest" {
  var programs = [("Firefox", "120"), ("火狐", "99"), ("Firefox (de)", "102"), ("Firefox", "?")]
  programs.rotate_left(each(0..4))
  computer = machine_with(programs)
  expect computer.is_flagged()
  expect computer.holdings is [only]
    and only.installs.size == 4
    and only.counted.written_version == "99"
}

test "an unreadable version is neither behind nor supported" {
  computer = machine_with([("Firefox", "120"), ("Firefox", "")])
  expect not computer.is_flagged() and computer.holdings[0].standing() is :unreadable
}

test "unassigned names are kept, and flag nothing" {
  computer = machine_with([("Reader", "1"), ("Mystery", "1"), ("Reader", "2")])
  expect not computer.is_flagged()
  expect computer.holdings.map(holding => holding.subject())
    == [:unassigned("Reader"), :unassigned("Mystery")]
}

test "the names that README.md's limits give go to the products that it says" {
  var known = catalog_of([
    product("Microsoft", "Apps for Enterprise", "1"),
    product("Sage", "Sage 50 2024", "1"),
    product("Avast", "Business", "1"),
    product("Mozilla", "Firefox", "1"),
    product("Mozilla", "Firefox ESR", "1"),
  ])
  known.add_alias("Office 365", "Microsoft", "Apps for Enterprise")
  for (raw, name) in [
    ("Sage 50 2019", "Sage 50 2024"),
    ("Sage 100 2024", "Sage 50 2024"),
    ("Office 2016", "Apps for Enterprise"),
    ("Avast Free", "Business"),
    ("Firefox 115.3.0esr", "Firefox"),
  ] {
    expect verdict(known, raw, "1").0 == name
  }
}

test "an old Firefox is flagged on ARM, or with a full-width trademark sign" {
  raw = each("Mozilla Firefox (AArch64 en-US)", "Firefox（ＴＭ）")
  expect machine_with([(raw, "99")]).is_flagged()
}

test "Slovak and Lithuanian programs are judged, but AutoCAD LT isn't AutoCAD" {
  known = catalog_of([
    product("Microsoft", "Office 2021", "16.0.14332"),
    product("Autodesk", "AutoCAD", "24"),
  ])
  for (raw, written, expected) in [
    ("Microsoft Office Professional Plus 2021 - sk-sk", "16.0.1", "Office 2021"),
    ("AutoCAD - lt-LT", "20", "AutoCAD"),
    ("AutoCAD LT", "20", "unknown"),
    ("AutoCAD LT (x64)", "20", "unknown"),
    ("AutoCAD LT (x64 lt)", "20", "unknown"),
  ] {
    computer = survey_of([row("pc1", "Oslo", 1, raw, written)], known).machines[0]
    found = computer.holdings[0].counted.naming.product()?.name else "unknown"
    expect (raw, found, computer.is_flagged()) == (raw, expected, expected != "unknown")
  }
}
