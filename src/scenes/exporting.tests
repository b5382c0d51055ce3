// What `--export` and Ctrl-X put in final.txt.
import server/scenarios {
  CommandResult, check_all_or_nothing, check_concurrent, read_file, remove_file, run_command,
  write_file,
}
import ../testing/final_text { file_text }
import ../testing/keys { ctrl_q, ctrl_u, ctrl_x, shift_tab, tab }
import ../testing/machine {
  count_in_export, export_headline, exported, open_sample, press, sample_text, saved_deck, screen,
  with_sample,
}
import ../testing/sample { Sample }

test "an export has every version, and exits with 3 if some aren't ready" with scenarios {
  with_sample(() => {
    expect run_command("sale --export")
      == CommandResult { exit_code: 3, stdout: "Wrote final.txt: 30 versions ready, 2 not ready\n" }
    expect count_in_export("--- Small print\n") == 30 and count_in_export("!!! NOT READY") == 2

    write_file("sale/data.csv", "town,product,price\nEly,sofa,£5\n")
    expect run_command("sale --export")
      == CommandResult { stdout: "Wrote final.txt: 4 versions ready, 0 not ready\n" }
    expect count_in_export("--- Small print\n") == 4 and count_in_export("!!! NOT READY") == 0
  })
}

test "final.txt is exactly the text that was made for it" with scenarios {
  with_sample(() => {
    sample = Sample()
    expect run_command("sale --export").exit_code == 3
    expect read_file("sale/final.txt") == file_text(sample.supplied, sample.written)
  })
}

test "an export with no copy.json reports every version, and doesn't make one" with scenarios {
  with_sample(() => {
    remove_file("sale/copy.json")
    expect run_command("sale --export")
      == CommandResult { exit_code: 3, stdout: "Wrote final.txt: 0 versions ready, 32 not ready\n" }
    expect read_file("sale/copy.json") is none
    expect sample_text("final.txt").split_text("\n\n").has("""
      === Phone banner · Row 1: Ely · sofa · £499
      !!! NOT READY. Headline: nothing is written yet
      !!! NOT READY. Small print: nothing is written yet
      """)
  })
}

test "Ctrl-X exports what's on the screen" with scenarios {
  with_sample(() => {
    process = open_sample()
    press(
      process,
      "{shift_tab}{ctrl_u}Terms apply.{ctrl_x}",
      "Wrote final.txt: 32 versions ready, 0 not ready",
    )
    expect count_in_export("--- Small print\nTerms apply.\n") == 32

    press(process, "!", "Terms apply.!")
    expect not screen(process).contains("Wrote")
  })
}

test "an emptied fallback keeps its number until the form closes" with scenarios {
  with_sample(() => {
    process = open_sample()
    press(process, "{tab}{ctrl_u}{ctrl_x}", "Wrote final.txt")
    expect exported("Skyscraper", 4).headline == "Headline fallback 2 / Winter sale / now on"

    process.type_text(ctrl_q)
    expect process.wait_for_exit(1s) == 0
    expect saved_deck().headlines == [`{town}, your new {product} is here`, "Winter sale now on"]
    expect run_command("sale --export").exit_code == 3
    expect exported("Skyscraper", 4).headline == "Headline fallback 1 / Winter sale / now on"
  })
}

test "a word processor's soft return is exported as a space" with scenarios {
  with_sample(() => {
    export_headline(each("Winter\x0bsale", "Winter\u{2028}sale"))
    for space in ["Bus shelter", "Leaderboard"] {
      expect exported(space, 1).headline == "Headline / Winter sale"
    }
  })
}

test "a line that looks like a title is exported as it is" with scenarios {
  with_sample(() => {
    export_headline("=== SALE ===")
    expect exported("Bus shelter", 1).headline == "Headline / === SALE ==="
  })
}

test "whatever fails, designers never get half a file" with scenarios {
  with_sample(() => {
    write_file("sale/final.txt", "an earlier export")
    write_file("sale/data.csv", "town,product,price\nEly,sofa,£5\n")
    check_all_or_nothing("sale --export")
  })
}

test "two exports at once leave one whole file" with scenarios {
  with_sample(() => {
    write_file("sale/data.csv", "town,product,price\nEly,sofa,£5\n")
    check_concurrent("sale --export", "sale --export")
  })
}
