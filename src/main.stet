// copyfit FOLDER [--export]
//
// A copywriter's form, which fits a campaign's copy to every ad space and every row of its data.
import cli
import io
import screen_io { ScreenIo }
import system
import terminal
import extra/term_ui as ui
import ./app { App }
import ./folder { Failure }
import ./view

// Fits the copy in FOLDER to the campaign in its widths.csv, spaces.csv and data.csv.
data Options {
  folder: cli.File,
  export: Bool,  // write final.txt without opening the form
}

Options is cli.Cli { folder as "FOLDER" }

// How long the program has to finish after a signal such as SIGTERM.
const time_to_stop = 5s

// Takes over the terminal, runs the view until it ends, and then puts the terminal back.
fn run_on_screen(edit app: App) -> ui.Ending {
  (ending, received) = terminal.full_screen(time_to_stop, screen => with ScreenIo = screen.io() {
    ui.run(edit app, (edit draft, edit provider) => with ui.View = edit provider {
      view.show(edit draft)
    })
  })

  // If a signal stopped the program, it exits by that signal once main has returned.
  if received is some(signal) { Signals.exit_with_signal(signal) }
  ending
}

fn open_form(path: Path) -> u8 {
  var app = App.new(folder.load_campaign(path), folder.load_deck(path))
  ending = run_on_screen(edit app) catch e {
    fail Failure { message: "can't use the terminal: {e}" }
  }

  match ending {
    :quit => 0
    :interrupted => 130  // as a shell reports Ctrl-C
  }
}

fn export_only(path: Path) -> u8 {
  totals = folder.export(path, folder.load_campaign(path), folder.load_deck(path))
  Console.print(folder.export_notice(totals))
  if totals.reported == 0 { 0 } else { 3 }
}

fn main() -> u8 {
  options = cli.read<Options>("copyfit") catch e { return cli.report(e) }
  path = options.folder.path()
  (if options.export { export_only(path) } else { open_form(path) }) catch e {
    io.report(1, "copyfit: {system.unquoted_line(e.message)}")
  }
}
