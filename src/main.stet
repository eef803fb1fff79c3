// inventory --supported FILE [--aliases FILE] [--office NAME] INVENTORY...
//
// Loads the files, and then shows the browser on the terminal until the user quits.
import cli
import io
import screen_io { ScreenIo }
import system
import terminal
import extra/term_ui as ui
import ./browser { Browser }
import ./load
import ./view

// Folds the program names that computers report into products, and shows which machines are behind.
data Options {
  inventories: Files,   // CSV files of machine, office, date, name and version, or folders of them
  supported: cli.File,  // a CSV file of publisher, product and oldest_supported
  aliases: cli.File?,   // a CSV file of alias, publisher and product
  office: Text?,        // show only this office: its whole name, whatever the case or accents
}

type Files = List<cli.File> where it.size > 0

Options is cli.Cli {
  inventories as "INVENTORY",
  supported as "-s --supported",
  aliases as "-a --aliases",
  office as "-o --office NAME"
}

// How long the program has to finish after a signal such as SIGTERM.
const time_to_stop = 5s

// Takes over the terminal, runs the view until it ends, and then puts the terminal back.
fn run_on_screen(edit state: Browser) -> ui.Ending {
  (ending, received) = terminal.full_screen(time_to_stop, screen => with ScreenIo = screen.io() {
    ui.run(edit state, (edit draft, edit provider) => with ui.View = edit provider {
      view.show(edit draft)
    })
  })

  // If a signal stopped the program, it exits by that signal once main has returned.
  if received is some(signal) { Signals.exit_with_signal(signal) }
  ending
}

fn main() -> u8 {
  options = cli.read<Options>("inventory") catch e { return cli.report(e) }
  inventories = options.inventories.map(file => file.path())
  surveyed = load.read_survey(
    options.supported.path(),
    options.aliases?.path(),
    inventories,
    options.office,
  ) catch e {
    message = match e {
      io.Error(problem) => problem.unquoted()
      load.LoadError(problem) => problem.message
    }

    return io.report(1, "inventory: {system.unquoted_line(message)}")
  }

  var state = Browser.new(surveyed)
  ending = run_on_screen(edit state) catch e {
    return io.report(1, "inventory: can't use the terminal: {e}")
  }

  match ending {
    :quit => 0
    :interrupted => 130  // as a shell reports Ctrl-C
  }
}
