// These tests run the real main on a fake terminal. Time is simulated, so waiting takes no time.
import sockets { FakeSignals }
import system { FakeDisk, FakeEnv, FakeLog, FakeStdin, FakeStdout }
import unix { FakeTerminal }
import extra/tui
import ./fixtures { offices_inventory, offices_supported }
import ./screens { squeezed }

const header = "machine,office,date,name,version\n"

fn disk_with_inputs() -> FakeDisk {
  var disk = FakeDisk.new()
  for (path, contents) in [
    ("supported.csv", "publisher,product,oldest_supported\nMozilla,Firefox,115\nAdobe,Acrobat,1\n"),
    ("aliases.csv", "alias,publisher,product\nFeuerfuchs,Mozilla,Firefox\n"),
    ("scans/early.csv", "{header}pc1,Oslo,2026-01-01,Acrobat,1\npc2,Oslo,2026-01-02,,\n"),
    ("scans/march/LATE.CSV", "{header}pc1,Oslo,2026-03-01,Feuerfuchs,99\n"),
    ("scans/.hidden.csv", "junk"),
    ("scans/notes.txt", "junk"),
    ("other/notes.txt", "junk"),
  ] {
    disk.files[path] = copy contents.bytes
  }

  disk
}

with Env = FakeEnv {
  vars: Map(),
  arguments: ["-s", "supported.csv", "-a", "aliases.csv", "scans"],
},
  Fs, Disk, FileInfo = disk_with_inputs(),
  Log = FakeLog.new(),
  Signals = FakeSignals.new(),
  Stdin = FakeStdin { input: [], stays_open: true },
  Stdout, Console = FakeStdout.new(),
  Terminal = FakeTerminal.new()

test "a folder is loaded, q quits, and the terminal is put back" {
  // If the q were lost, the program would rightly keep running.
  run_as_written()
  Stdin.after(1s, "\r")
  Stdin.after(2s, "q")
  expect main() == 0 and Terminal.mode is :normal
  expect Stdout.out.contains("Firefox") and not Stdout.out.contains("Adobe")
  expect Stdout.out.contains("2026-01-02") and Stdout.out.contains("2026-03-01")
}

test "Ctrl-C isn't a success" {
  run_as_written()
  Stdin.after(1s, "\x03")
  expect main() == 130
}

test "the terminal is put back after SIGTERM" {
  run_as_written()  // If the signal were lost, the program would rightly keep running.
  Signals.after(1s, :term)
  _ = main()
  expect Terminal.mode is :normal and Signals.exit_signal == :term
}

test "it says so if there's no terminal" {
  Terminal.attached = false
  expect main() == 1 and Log.lines.any(line => line.contains("can't use the terminal"))
}

test "a bad row stops the program, which says where it is" {
  Fs.files["scans/bad.csv"] = concat([header, "pc1,Oslo,soon,Firefox,1\n"])
  expect main() == 1 and Stdout.out.is_empty()
  expect Log.lines == [`inventory: scans/bad.csv:2: "soon" isn't a date such as 2026-12-31`]
}

test "a machine with only an invisible name stops the program" {
  Stdin.after(1s, "q")  // If the row were loaded, the program would wait for a key.
  Fs.files["scans/bad.csv"] = concat([header, "\u{200b},Oslo,2026-03-01,Firefox,128\n"])
  expect main() == 1 and Stdout.out.is_empty()
  expect Log.lines == ["inventory: scans/bad.csv:2: the machine is blank"]
}

test "a missing file is reported" {
  Env.arguments.push("gone.csv")
  expect main() == 1 and Log.lines == ["inventory: gone.csv: no such file or folder"]
}

test "a folder with no inventories is reported" {
  Env.arguments.push("other")
  expect main() == 1 and Log.lines == ["inventory: other: it has no .csv files"]
}

test "the supported list and an inventory are both needed" {
  (arguments, message) =
    each(("scans", "--supported is needed"), ("--supported supported.csv", "too few arguments"))
  Env.arguments = arguments.words().map(argument => "{argument}")
  expect main() == 2 and Log.lines.any(line => line.contains(message))
}

test "a bad line stops the program, which names the later row and what's wrong" {
  blank = "a product that has a row with a blank line can't have another row"
  (rows, message) = each(
    ("8.x,8u381", `2: "8.x" isn't a line of numbers and dots, such as 11 or 3.12`),
    ("11,8u381", "2: the oldest supported version, 8.0.381, isn't in line 11"),
    ("1.8,8u381", "2: the oldest supported version, 8.0.381, isn't in line 1.8"),
    ("8,8u381 08,8u381", "3: line 8 of that product is already listed"),
    ("11,11.0.20 11.0,11.0.21", "3: line 11.0 overlaps line 11 of that product"),
    (",8u381 11,11.0.20", "3: {blank}"),
    ("11,11.0.20 ,8u381", "3: {blank}"),
  )
  list = rows.words().map(cells => "Oracle,Java,{cells}\n").join("")
  Fs.files["supported.csv"] = concat(["publisher,product,line,oldest_supported\n", list])
  expect main() == 1 and Stdout.out.is_empty()
  expect Log.lines == ["inventory: supported.csv:{message}"]
}

fn use_offices(options: [Text], more_rows: Str = "") {
  Fs.files["supported.csv"] = copy offices_supported.bytes
  Fs.files["all.csv"] = concat([offices_inventory, more_rows])
  Env.arguments = ["-s", "supported.csv", "all.csv"]
  Env.arguments.extend(options)
}

const leave_full_screen = "\x1b[?1049l"

// Runs the program, types these keys, and plays what it drew on a terminal emulator.
fn terminal_after(keys: Str) -> Text {
  run_as_written()
  if not keys.is_empty() { Stdin.after(1s, keys) }
  Stdin.after(2s, "q")
  expect main() == 0
  var screen = tui.Pane.new(80, 24, 0)
  (drawn, _) = Stdout.out.cut_bytes(leave_full_screen)
  _ = screen.push(drawn)
  screen.frame(0).text()
}

fn expect_to_show(texts: [Str]) {
  shown = terminal_after("")
  for text in texts { expect shown.contains(text) }
}

test "an office is chosen by either option, and the last counts" {
  (options, shown) = each(
    ("--office,lodz", "Office: lodz"),
    ("-o, ŁÓDŹ ", "Office: ŁÓDŹ"),
    ("-o,Paris,--office,lodz", "Office: lodz"),
    ("--office,,-o,Par,-o,lodz", "Office: lodz"),
  )
  use_offices(options.split(',').map(option => "{option}"))
  expect_to_show([shown, "Machines 2   Flagged 1   Unreadable 0   Unassigned names 1"])
}

test "an office that's blank, or that no row has, stops the program" {
  missing = "no row of the inventories has the office"
  (name, message) = each(
    ("Par", "{missing} \"Par\""),
    ("Oslo + Rome", "{missing} \"Oslo + Rome\""),
    ("(no office)", "{missing} \"(no office)\""),
    ("", `the office "" is blank`),
    ("  ", `the office "  " is blank`),
  )
  use_offices(["--office", name], "pc5,Rome,2026-12-05,,\npc6,,2026-12-05,,\n")
  expect main() == 1 and Stdout.out.is_empty()
  expect Log.lines == ["inventory: {message}"]
}

test "an office whose machines have all moved away opens with none, in any order of rows" {
  var rows = ["pc6,Rome,2026-01-01,Firefox,99", "pc6,Oslo,2026-12-01,Firefox,128"]
  if each(false, true) { rows.reverse() }
  use_offices(["-o", "rome"], rows.join("\n"))
  expect_to_show(["Office: rome", "Machines 0", "Flagged 0", "Nothing to show."])
  expect not Stdout.out.contains("scanned")
}

test "an office needs a row in only one of the files" {
  use_offices(["-o", "Paris"])
  Env.arguments.insert(each(2, 3), "scans")
  expect_to_show(["Office: Paris", "Machines 1"])
}

test "a bad row of another office still stops the program" {
  use_offices(["--office", "Paris"], "pc6,Oslo,2026-13-01,Firefox,128\n")
  expect main() == 1 and Stdout.out.is_empty()
  expect Log.lines == [`inventory: all.csv:11: "2026-13-01" isn't a date such as 2026-12-31`]
}

test "full-width letters make a second machine, but not a second office" {
  Fs.files["all.csv"] =
    concat([header, "ｐｃ１,Ｐａｒｉｓ,2026-11-01,Firefox,100\npc1,Paris,2026-12-01,Firefox,128\n"])
  Env.arguments = ["-s", "supported.csv", "-o", "paris", "all.csv"]
  expect_to_show(["Machines 2   Flagged 1 "])
}

test "of two files of aliases, only the last is read" {
  for (path, alias) in [("a.csv", "Fox"), ("b.csv", "Feuerfuchs")] {
    Fs.files[path] = concat(["alias,publisher,product\n", alias, ",Mozilla,Firefox\n"])
  }

  Fs.files["all.csv"] =
    concat([header, "pc1,Oslo,2026-03-01,Fox,100\npc2,Oslo,2026-03-01,Feuerfuchs,100\n"])
  Env.arguments = ["-s", "supported.csv", "-a", "a.csv", "-a", "b.csv", "all.csv"]
  shown = terminal_after("u")
  expect shown.contains("Flagged 1   Unreadable 0   Unassigned names 1")
  expect shown.contains(`no product or alias is "Fox"`)
}

const sample = embed "../sample/"

// This is README.md's command.
fn use_sample() {
  for (path, contents) in sample { Fs.files["sample/{path}"] = copy contents }
  Env.arguments = [
    "--supported", "sample/supported.csv", "--aliases", "sample/aliases.csv", "sample/inventories",
  ]
}

test "the sample opens with its totals, and Mozilla first" {
  use_sample()
  shown = squeezed(terminal_after(""))
  expect shown.contains("scanned 2026-09-16 to 2026-12-15")
  expect shown.contains("Machines 21 Flagged 13 Unreadable 1 Unassigned names 4 ")
  expect shown.contains("Publisher Machines Behind Unreadable Mozilla 9 4 1 ")
}

test "the sample's ambiguous names come before its unknown ones" {
  use_sample()
  rows = terminal_after("u")
    .lines()
    .filter(line => line.contains(" 1 could be") or line.contains(" 1 no product"))
  expect rows.map(line => line.cut_text(" 1 ").0.trim())
    == ["Reader", "Reader (Deutsch)", "DATEV Arbeitsplatz", "企业微信"]
}

const readme: Str = embed "../README.md"

test "README.md shows the screens that its example gives" {
  (picture, keys) = each((1, ""), (2, "\r\r\r\r\r"))
  (shown, _) = readme.split_text("```text").list()[picture].cut_text("```")
  use_sample()
  expect squeezed(terminal_after(keys)).contains(squeezed(shown))
}
