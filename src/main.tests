// These tests run the real main on a simulated machine.
import extra/tui
import server/scenarios {
  CommandResult, HostProcess, becomes_true, check_all_or_nothing, read_file, run_command,
  start_command, write_file,
}

const sample_files = embed "../sample/"

fn with_sample(scene: fn()) {
  scenarios.run(main, autostart: false, () => {
    for (name, contents) in sample_files { write_file("sale/{name}", contents) }
    scene()
  })
}

fn count_in_export(part: Str) -> Int? { (try read_file("sale/final.txt")).count(part) }

test "an export has every version, and exits with 3 if some aren't ready" with scenarios {
  with_sample(() => {
    expect run_command("sale --export")
      == CommandResult { exit_code: 3, stdout: "Wrote final.txt: 30 versions ready, 2 not ready\n" }
    expect count_in_export("--- Small print\n") == 30 and count_in_export("!!! NOT READY") == 2

    write_file("sale/data.csv", "town,product,price\nEly,sofa,£5\n")
    expect run_command("sale --export")
      == CommandResult { stdout: "Wrote final.txt: 4 versions ready, 0 not ready\n" }
    expect count_in_export("--- Small print\n") == 4 and count_in_export("!!! NOT READY") == 0
  })
}

test "a bad folder is refused, and nothing is exported" with scenarios {
  with_sample(() => {
    expect run_command("nowhere --export") == CommandResult {
      exit_code: 1,
      stderr: "copyfit: nowhere/widths.csv: no such file or folder\n",
    }

    write_file("sale/copy.json", each("", `{"smallprint": "Terms"}`, `{"small_print": ["Terms"]}`))
    expect run_command("sale --export").stderr.starts_with("copyfit: copy.json is damaged")

    write_file("sale/data.csv", "town\n")
    expect run_command("sale --export")
      == CommandResult { exit_code: 1, stderr: "copyfit: data.csv has no rows below its header\n" }
    expect read_file("sale/final.txt") is none
  })
}

test "whatever fails, designers never get half a file" with scenarios {
  with_sample(() => {
    write_file("sale/final.txt", "an earlier export")
    write_file("sale/data.csv", "town,product,price\nEly,sofa,£5\n")
    check_all_or_nothing("sale --export")
  })
}

fn screen(process: HostProcess) -> Text {
  var pane = tui.Pane.new(80, 24, 0)
  _ = pane.push(process.terminal_output().bytes)
  pane.frame(0).text()
}

// Types the keys, and waits for the screen to show the text.
fn press(process: HostProcess, keys: Str, expected: Str) {
  process.type_text(keys)
  expect becomes_true(2s, () => screen(process).contains(expected))
}

fn open_sample() -> HostProcess {
  process = start_command("sale", has_terminal: true)
  press(process, "", "Copy fitting")
  process
}

test "Ctrl-Q quits, and Ctrl-C isn't a success" with scenarios {
  with_sample(
    () => for (key, code) in [("\x11", 0), ("\x03", 130)] {
      process = open_sample()
      process.type_text(key)
      expect process.wait_for_exit(1s) == code
    }
  )
}

test "it says so if there's no terminal" with scenarios {
  with_sample(() => {
    ending = run_command("sale")
    expect ending.exit_code == 1 and ending.stderr.contains("can't use the terminal")
  })
}
