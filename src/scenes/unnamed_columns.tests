// A cell under a column with no name, which is how an unquoted comma shows itself.
import server/scenarios { CommandResult, read_file, run_command, start_command, write_file }
import ../testing/machine {
  ask_for_export, count_in_export, open_sample, sample_text, screen, with_sample,
}

const unquoted_price = "town,product,price,\nEly,sofa,£1,299\n"
const unnamed_column_reason = "line 2: a column with no name must be empty."

test "a price whose comma spills into a column with no name is refused" with scenarios {
  with_sample(() => {
    write_file("sale/data.csv", unquoted_price)
    expect run_command("sale --export") == CommandResult {
      exit_code: 1,
      stderr: "copyfit: data.csv, {unnamed_column_reason} "
        + "Quote a cell that has a comma, or name the column\n",
    }

    process = start_command("sale", has_terminal: true)
    expect process.wait_for_exit(1s) == 1 and screen(process).contains("data.csv, line 2: ")
    expect read_file("sale/final.txt") is none
  })
}

test "Ctrl-X refuses a price that spills into a column with no name" with scenarios {
  with_sample(() => {
    process = open_sample()
    write_file("sale/data.csv", unquoted_price)
    for _ in 0..2 {
      expect ask_for_export(process, "data.csv, {unnamed_column_reason}") is none
    }
  })
}

test "a box's width that spills into a column with no name is refused" with scenarios {
  with_sample(() => {
    var lines = sample_text("spaces.csv").lines().map(line => "{line},\n")
    lines[1] = "Bus shelter,headline,Sans Bold,64,1,000,3\n"
    write_file("sale/spaces.csv", lines.join(""))
    ending = run_command("sale --export")
    expect ending.exit_code == 1
      and ending.stderr.starts_with("copyfit: spaces.csv, {unnamed_column_reason}")
  })
}

test "a column with no name is accepted if it's empty, or comes first" with scenarios {
  with_sample(() => {
    (data, price) = each(
      ("town,product,price,\nEly,sofa,\"£1,299\",\n", "£1,299"),
      (",town,product,price\n1,Ely,sofa,£499\n", "£499"),
    )
    write_file("sale/data.csv", data)
    expect run_command("sale --export")
      == CommandResult { stdout: "Wrote final.txt: 4 versions ready, 0 not ready\n" }
    expect count_in_export("February. {price} at") == 4
  })
}
