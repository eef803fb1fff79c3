// Types into the built program, PROGRAM, on a terminal of its own, and checks what it draws.
// The input is a large company's: a million rows, from 10,000 machines in 20 offices.
import exec
import io
import net
import tasks
import extra/tui

// Plays the program's output on `screen`, which is a terminal emulator, until that shows `text`.
fn wait_for(terminal: net.Conn, edit screen: tui.Pane, text: Str) {
  while not screen.frame(0).text().contains(text) {
    output = tasks.limit_waits(60s, () => terminal.next()) catch _ { none }
    _ = screen.push(output else panic("it didn't show {text}, but {screen.frame(0).text()}"))
  }
}

const offices = 20
const machines_per_office = 500
const products = 50

// In January every machine was behind. By March only one in ten still is. Every other product
// has eight lines.
fn write_inputs() {
  var supported = "publisher,product,line,oldest_supported\n"
  for product in 0..products {
    if product % 2 == 0 {
      supported.add("Acme,Tool{product},,2.0\n")
    } else {
      for line in 2..10 { supported.add("Acme,Tool{product},{line},{line}.1\n") }
    }
  }

  io.save("supported.csv", supported, durable: false)

  io.make_folders("scans")
  for office in 0..offices {
    var rows = "machine,office,date,name,version\n"
    for number in 0..machines_per_office {
      machine = "pc-{office}-{number},Office {office}"
      for product in 0..products {
        rows.add("{machine},2026-03-01,Tool{product} Pro (x64 de),{number % 10 + 1}.5\n")
        rows.add("{machine},2026-01-01,Tool{product},1.0\n")
      }
    }

    io.save("scans/{office}.csv", rows, durable: false)
  }
}

// Starts the program, lets `browse` type into it, and then quits.
fn run<E>(command: exec.Command, browse: fn(net.Conn, edit tui.Pane) fails E) {
  options = exec.Start {
    input: :terminal,
    output: :terminal,
    rows: 24,
    columns: 80,
    input_permit: exec.any_input(),
  }

  :started(child) = exec.start(command, options) else panic("it didn't start")
  terminal = Exec.stream(child, :input) else panic("it has no terminal")
  var screen = tui.Pane.new(80, 24, 0)
  browse(terminal, edit screen)
  terminal.add("q".bytes)

  // Read to the end, since it can't end while the terminal's buffer is full.
  while tasks.limit_waits(60s, () => terminal.next()) is not none {}
  if not exec.wait_for_end(child) is :exited(0) { panic("it didn't end cleanly") }
}

fn main() {
  write_inputs()
  program = Env.get("PROGRAM") else panic("PROGRAM isn't set")
  company: exec.Command = "env {exec.any_argument(program)} --supported supported.csv scans"
  run(company, (terminal, edit screen) => {
    wait_for(
      terminal,
      edit screen,
      "Machines 10,000   Flagged 1,000   Unreadable 0   Unassigned names 0",
    )
    terminal.add("\r\r\r\r".bytes)
    wait_for(terminal, edit screen, "Acme › Tool0 › 1.5 › Office 0")
    terminal.add("\x1b[D\x1b[D\x1b[D\x1b[B\r".bytes)
    wait_for(terminal, edit screen, "9 from 9.1")
    wait_for(terminal, edit screen, "supported, newer than every line")
  })

  // Offices 10 to 19 begin with this one's name.
  one_office: exec.Command =
    "env {exec.any_argument(program)} -s supported.csv -o {exec.any_argument("office 1")} scans"
  run(one_office, (terminal, edit screen) => {
    wait_for(terminal, edit screen, "Machines 500   Flagged 50   Unreadable 0")
    terminal.add("\r\r\r\r".bytes)
    wait_for(terminal, edit screen, "Acme › Tool0 › 1.5 › Office 1")
    wait_for(terminal, edit screen, "Office: office 1")
  })
}
