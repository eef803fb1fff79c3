// These tests run the real main on a fake terminal. Time is simulated, so waiting takes no time.
import sockets { FakeSignals }
import system { FakeDisk, FakeEnv, FakeLog, FakeStdin, FakeStdout }
import unix { FakeTerminal }

const header = "machine,office,date,name,version\n"

fn disk_with_inputs() -> FakeDisk {
  var disk = FakeDisk.new()
  for (path, contents) in [
    ("supported.csv", "publisher,product,oldest_supported\nMozilla,Firefox,115\nAdobe,Acrobat,1\n"),
    ("aliases.csv", "alias,publisher,product\nFeuerfuchs,Mozilla,Firefox\n"),
    ("scans/early.csv", "{header}pc1,Oslo,2026-01-01,Acrobat,1\npc2,Oslo,2026-01-02,,\n"),
    ("scans/march/LATE.CSV", "{header}pc1,Oslo,2026-03-01,Feuerfuchs,99\n"),
    ("scans/.hidden.csv", "junk"),
    ("scans/notes.txt", "junk"),
    ("other/notes.txt", "junk"),
  ] {
    disk.files[path] = copy contents.bytes
  }

  disk
}

with Env = FakeEnv {
  vars: Map(),
  arguments: ["-s", "supported.csv", "-a", "aliases.csv", "scans"],
},
  Fs, Disk, FileInfo = disk_with_inputs(),
  Log = FakeLog.new(),
  Signals = FakeSignals.new(),
  Stdin = FakeStdin { input: [], stays_open: true },
  Stdout, Console = FakeStdout.new(),
  Terminal = FakeTerminal.new()

test "a folder is loaded, q quits, and the terminal is put back" {
  // If the q were lost, the program would rightly keep running.
  run_as_written()
  Stdin.after(1s, "\r")
  Stdin.after(2s, "q")
  expect main() == 0 and Terminal.mode is :normal
  expect Stdout.out.contains("Firefox") and not Stdout.out.contains("Adobe")
  expect Stdout.out.contains("2026-01-02") and Stdout.out.contains("2026-03-01")
}

test "Ctrl-C isn't a success" {
  run_as_written()
  Stdin.after(1s, "\x03")
  expect main() == 130
}

test "the terminal is put back after SIGTERM" {
  run_as_written()  // If the signal were lost, the program would rightly keep running.
  Signals.after(1s, :term)
  _ = main()
  expect Terminal.mode is :normal and Signals.exit_signal == :term
}

test "it says so if there's no terminal" {
  Terminal.attached = false
  expect main() == 1 and Log.lines.any(line => line.contains("can't use the terminal"))
}

test "a bad row stops the program, which says where it is" {
  Fs.files["scans/bad.csv"] = concat([header, "pc1,Oslo,soon,Firefox,1\n"])
  expect main() == 1 and Stdout.out.is_empty()
  expect Log.lines == [`inventory: scans/bad.csv:2: "soon" isn't a date such as 2026-12-31`]
}

test "a missing file is reported" {
  Env.arguments.push("gone.csv")
  expect main() == 1 and Log.lines == ["inventory: gone.csv: no such file or folder"]
}

test "a folder with no inventories is reported" {
  Env.arguments.push("other")
  expect main() == 1 and Log.lines == ["inventory: other: it has no .csv files"]
}

test "a bad line stops the program, which names the later row and what's wrong" {
  blank = "a product that has a row with a blank line can't have another row"
  (rows, message) = each(
    ("8.x,8u381", `2: "8.x" isn't a line of numbers and dots, such as 11 or 3.12`),
    ("11,8u381", "2: the oldest supported version, 8.0.381, isn't in line 11"),
    ("1.8,8u381", "2: the oldest supported version, 8.0.381, isn't in line 1.8"),
    ("8,8u381 08,8u381", "3: line 8 of that product is already listed"),
    ("11,11.0.20 11.0,11.0.21", "3: line 11.0 overlaps line 11 of that product"),
    (",8u381 11,11.0.20", "3: {blank}"),
    ("11,11.0.20 ,8u381", "3: {blank}"),
  )
  list = rows.words().map(cells => "Oracle,Java,{cells}\n").join("")
  Fs.files["supported.csv"] = concat(["publisher,product,line,oldest_supported\n", list])
  expect main() == 1 and Stdout.out.is_empty()
  expect Log.lines == ["inventory: supported.csv:{message}"]
}
