// copyfit FOLDER [--export]
//
// A copywriter's form, which fits a campaign's copy to every ad space and every row of its data.
import cli
import io
import screen_io { ScreenIo }
import system
import terminal
import extra/term_ui as ui
import ./app { App, Notice }
import ./deck { Deck }
import ./folder { Failure, Sources }
import ./view

// Files are only ever replaced whole, so neither the copy nor an export can be left half written.
claim never uses files except [files.read, io.lock, io.save, io.save_with]

// The form has no way to export without saving first.
claim never uses folder.export except [export_from_form, export_only]

// Fits the copy in FOLDER to the campaign in its widths.csv, spaces.csv and data.csv.
data Options {
  folder: cli.File,
  export: Bool,  // write final.txt without opening the form
}

Options is cli.Cli { folder as "FOLDER" }

// How long the program has to finish after a signal such as SIGTERM.
const time_to_stop = 5s

pub const save_interval = 500ms

// `saved` is the deck that the folder holds. After a failed save that isn't known.
// `taken_in` is what the app's campaign was read from.
type State { app: App, saved: Deck?, taken_in: Frozen<Sources> }

fn State.save(edit self, path: Path) {
  // A save is skipped only if the folder has this copy already, and a failed one is never counted.
  claim if succeeds { @saved == @app.deck().without_empty_wordings() } else { @saved is none }
  claim if succeeds and @saved != old @saved {
    any folder.save_deck(_, sent) returned _ { sent == @saved }
  }

  written = @app.deck().without_empty_wordings()
  if @saved == written { return }

  @saved = none
  folder.save_deck(path, written)
  @saved = written
}

// The writing goes on after a failure, and the save is tried again.
fn autosave(path: Path, edit state: State) {
  state.app.save_error = none
  state.save(path) catch e { state.app.save_error = e.message }
}

fn export_from_form(path: Path, edit state: State) -> Notice {
  // A long export holds up the timed save, and may outlast `time_to_stop`.
  claim before folder.export(_, _, _) { State.save called }

  // What's exported has been read since the key was pressed, from files that the form had taken in.
  claim before folder.export(_, exported, _) {
    last folder.load_campaign returned loaded
      and identical(exported, loaded.0)
      and loaded.1 == (old state).taken_in.value
  }

  // The form takes in all that was read, or keeps all that it had.
  claim (state.taken_in == old state.taken_in
      and identical(state.app.campaign, old state.app.campaign))
    or (last folder.load_campaign returned loaded
      and identical(state.app.campaign.value, loaded.0)
      and state.taken_in.value == loaded.1)

  autosave(path, edit state)
  (supplied, sources) = folder.load_campaign(path)
  changed = sources.changed_since(state.taken_in)
  if not changed.is_empty() {
    state.app.take_in(supplied)
    state.taken_in = Frozen.of(sources)
    return Notice { text: folder.change_notice(changed), is_bad: true }
  }

  totals = folder.export(path, supplied, state.app.deck())
  Notice { text: folder.export_notice(totals), is_bad: totals.reported > 0 }
}

// Takes over the terminal, runs the view until it ends, and then puts the terminal back.
fn run_on_screen(path: Path, edit state: State) -> ui.Ending {
  (ending, received) = terminal.full_screen(time_to_stop, screen => with ScreenIo = screen.io() {
    ui.run(edit state, (edit draft, edit provider) => with ui.View = edit provider {
      if ui.is_pressed(:char('x'), mods: :ctrl, help: "export") {
        draft.app.export_notice = export_from_form(path, edit draft) catch e {
          Notice { text: e.message, is_bad: true }
        }
      }

      view.show(edit draft.app)
      if ui.every("save", save_interval) { autosave(path, edit draft) }
    })
  }) catch e {
    fail Failure { message: "can't use the terminal: {e}" }
  }

  // If a signal stopped the program, it exits by that signal once main has returned.
  if received is some(signal) { Signals.exit_with_signal(signal) }
  ending
}

fn open_form(path: Path) -> u8 {
  _lock = folder.lock(path)
  saved = folder.load_deck(path).without_empty_wordings()
  (supplied, sources) = folder.load_campaign(path)
  var state = State { app: App.new(supplied, saved), saved, taken_in: Frozen.of(sources) }
  ending = run_on_screen(path, edit state)

  state.save(path) catch e {
    Console.print(folder.deck_json(state.app.deck().without_empty_wordings()))
    fail Failure { message: "{e.message}. It's printed above." }
  }

  match ending {
    :quit => 0
    :interrupted => 130  // as a shell reports Ctrl-C
  }
}

fn export_only(path: Path) -> u8 {
  (supplied, _) = folder.load_campaign(path)
  totals = folder.export(path, supplied, folder.load_deck(path))
  Console.print(folder.export_notice(totals))
  if totals.reported == 0 { 0 } else { 3 }
}

fn main() -> u8 {
  options = cli.read<Options>("copyfit") catch e { return cli.report(e) }
  path = options.folder.path()
  (if options.export { export_only(path) } else { open_form(path) }) catch e {
    io.report(1, "copyfit: {system.unquoted_line(e.message)}")
  }
}
