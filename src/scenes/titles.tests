// The titles of versions, in final.txt and in the review.
import tasks
import server/scenarios { CommandResult, run_command, write_file }
import ../testing/keys { ctrl_r, down }
import ../testing/machine { count_in_export, open_sample, press, sample_text, screen, with_sample }

test "titles leave out empty cells, and show a control character as ?" with scenarios {
  with_sample(() => {
    write_file(
      "sale/data.csv",
      """
        town,product,price,note,short town
        Ely,sofa,£499,a\x1bb,
        Bath,armchair,£249,,
        Ashby-de-la-Zouch,bed,£649,,Ashby
        """,
    )
    titles: List<Text> = [
      "Row 1: Ely · sofa · £499 · a?b",
      "Row 2: Bath · armchair · £249",
      "Row 3: Ashby-de-la-Zouch · bed · £649 · Ashby",
    ]
    expect run_command("sale --export").stdout.starts_with("Wrote final.txt")
    expect sample_text("final.txt")
        .lines()
        .filter_map(line => line.strip_prefix("=== Bus shelter · "))
      == titles.map(title => title[..])

    process = open_sample()
    press(process, ctrl_r, "Versions")
    for title in titles[..2] {
      expect screen(process).contains("│ {title}  ")
      process.type_text(down.repeat(4))
      _ = tasks.sleep(10ms)
    }

    expect screen(process).contains("│ Row 3: Ashby-de-la-Zouch · bed · £649 ·")
  })
}

test "a mark that sets the direction of text stays in a title" with scenarios {
  with_sample(() => {
    write_file("sale/data.csv", "town,product,price,note\nEly,sofa,£499,a\u{200f}b\n")
    expect run_command("sale --export")
      == CommandResult { stdout: "Wrote final.txt: 4 versions ready, 0 not ready\n" }
    expect count_in_export(" · Row 1: Ely · sofa · £499 · a\u{200f}b\n") == 4
    expect count_in_export("?") == 0
  })
}
