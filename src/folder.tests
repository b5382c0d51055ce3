// These tests run the real main on a simulated machine.
import server/scenarios { CommandResult, check_all_or_nothing, read_file, run_command, write_file }
import ./main as program

const sample_files = embed "../sample/"

fn with_sample(scene: fn()) {
  scenarios.run(program.main, autostart: false, () => {
    for (name, contents) in sample_files { write_file("sale/{name}", contents) }
    scene()
  })
}

fn count_in_export(part: Str) -> Int? { (try read_file("sale/final.txt")).count(part) }

test "an export has every version, and exits with 3 if some aren't ready" with scenarios {
  with_sample(() => {
    expect run_command("sale --export")
      == CommandResult { exit_code: 3, stdout: "Wrote final.txt: 30 versions ready, 2 not ready\n" }
    expect count_in_export("--- Small print\n") == 30 and count_in_export("!!! NOT READY") == 2

    write_file("sale/data.csv", "town,product,price\nEly,sofa,£5\n")
    expect run_command("sale --export")
      == CommandResult { stdout: "Wrote final.txt: 4 versions ready, 0 not ready\n" }
    expect count_in_export("--- Small print\n") == 4 and count_in_export("!!! NOT READY") == 0
  })
}

test "a bad folder is refused, and nothing is exported" with scenarios {
  with_sample(() => {
    expect run_command("nowhere --export") == CommandResult {
      exit_code: 1,
      stderr: "copyfit: nowhere/widths.csv: no such file or folder\n",
    }

    write_file("sale/copy.json", each("", `{"smallprint": "Terms"}`, `{"small_print": ["Terms"]}`))
    expect run_command("sale --export").stderr.starts_with("copyfit: copy.json is damaged")

    write_file("sale/data.csv", "town\n")
    expect run_command("sale --export")
      == CommandResult { exit_code: 1, stderr: "copyfit: data.csv has no rows below its header\n" }
    expect read_file("sale/final.txt") is none
  })
}

test "whatever fails, designers never get half a file" with scenarios {
  with_sample(() => {
    write_file("sale/final.txt", "an earlier export")
    write_file("sale/data.csv", "town,product,price\nEly,sofa,£5\n")
    check_all_or_nothing("sale --export")
  })
}
