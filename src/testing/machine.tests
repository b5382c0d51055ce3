// Runs the real main on a simulated machine, which has a copy of sample/ in the folder sale.
import json
import tasks
import extra/tui
import server/scenarios {
  HostProcess, becomes_true, read_file, remove_file, run_command, start_command, write_file,
}
import ../deck { Deck }
import ../folder
import ../main
import ./final_text { Exported, version_in }
import ./keys { ctrl_x }

const sample_files = embed "../../sample/"

pub fn with_sample(scene: fn()) {
  scenarios.run(main.main, autostart: false, () => {
    for (name, contents) in sample_files { write_file("sale/{name}", contents) }
    scene()
  })
}

pub fn sample_text(name: Str) -> Text { read_file("sale/{name}") else panic("the sample has it") }

pub fn saved_deck() -> Deck {
  json.decode_saved<Deck>(read_file("sale/copy.json") else panic("the copy is never removed"))
}

pub fn correct_sample(name: Str, wrong: Str, right: Str) {
  write_file("sale/{name}", sample_text(name).replace(wrong, right))
}

// Exports the sample with this in place of its preferred headline.
pub fn export_headline(headline: Str) {
  var written = saved_deck()
  written.headlines[0] = headline
  write_file("sale/copy.json", folder.deck_json(written))
  expect run_command("sale --export").stdout.starts_with("Wrote final.txt")
}

pub fn exported(space: Str, row_number: Size) -> Exported {
  version_in(sample_text("final.txt"), space, row_number)
}

pub fn count_in_export(part: Str) -> Int? { (try read_file("sale/final.txt")).count(part) }

pub fn open_sample() -> HostProcess {
  process = start_command("sale", has_terminal: true)
  press(process, "", "Copy fitting")
  process
}

pub fn screen(process: HostProcess) -> Text {
  var pane = tui.Pane.new(80, 24, 0)
  _ = pane.push(process.terminal_output().bytes)
  pane.frame(0).text()
}

// Types the keys, and waits for the screen to show the text.
pub fn press(process: HostProcess, keys: Str, expected: Str) {
  process.type_text(keys)
  expect becomes_true(2s, () => screen(process).contains(expected))
}

// Presses Ctrl-X, and returns what it exported.
pub fn ask_for_export(process: HostProcess, notice: Str) -> Text? {
  remove_file("sale/final.txt")
  process.type_text(ctrl_x)
  _ = tasks.sleep(1s)  // The last notice may be the same one.
  expect screen(process).lines().any(line => line.starts_with(notice))
  read_file("sale/final.txt")
}
