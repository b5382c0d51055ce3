// How the program starts, refuses to start and ends. scenes/ has the tests of what it does then.
import server/scenarios { CommandResult, read_file, run_command, start_command, write_file }
import ./testing/keys { ctrl_c, ctrl_q }
import ./testing/machine { open_sample, press, screen, with_sample }

test "a bad folder is refused, and nothing is exported" with scenarios {
  with_sample(() => {
    expect run_command("nowhere --export") == CommandResult {
      exit_code: 1,
      stderr: "copyfit: nowhere/widths.csv: no such file or folder\n",
    }

    write_file("sale/copy.json", each("", `{"smallprint": "Terms"}`, `{"small_print": ["Terms"]}`))
    expect run_command("sale --export").stderr.starts_with("copyfit: copy.json is damaged")

    write_file("sale/data.csv", "town\n")
    expect run_command("sale --export")
      == CommandResult { exit_code: 1, stderr: "copyfit: data.csv has no rows below its header\n" }
    expect read_file("sale/final.txt") is none
  })
}

test "Ctrl-Q quits, and Ctrl-C isn't a success" with scenarios {
  with_sample(
    () => for (key, code) in [(ctrl_q, 0), (ctrl_c, 130)] {
      process = open_sample()
      process.type_text(key)
      expect process.wait_for_exit(1s) == code
    }
  )
}

test "it says so if there's no terminal" with scenarios {
  with_sample(() => {
    ending = run_command("sale")
    expect ending.exit_code == 1 and ending.stderr.contains("can't use the terminal")
  })
}

test "a second form is refused, though an export may run beside the first" with scenarios {
  with_sample(() => {
    first = open_sample()
    second = start_command("sale", has_terminal: true)
    expect second.wait_for_exit(1s) == 1 and screen(second).contains("open in another form")
    first.type_text("!")
    expect run_command("sale --export").exit_code == 3
    press(first, "?", "is here!?")
  })
}

test "a form doesn't open on damaged copy, which it would save over" with scenarios {
  with_sample(() => {
    damaged = `{"headlines": ["Precious"`
    write_file("sale/copy.json", damaged)
    process = start_command("sale", has_terminal: true)
    expect process.wait_for_exit(1s) == 1 and screen(process).contains("copy.json is damaged")
    expect read_file("sale/copy.json") == damaged
  })
}
