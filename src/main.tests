// These tests run the real main on a simulated machine.
import tasks
import server/scenarios {
  CommandResult, read_file, remove_file, run_command, start_command, write_file,
}
import ./testing/keys {
  backspace, click, ctrl_c, ctrl_q, ctrl_r, ctrl_t, ctrl_u, ctrl_x, end, home, shift_tab, tab,
}
import ./testing/machine {
  ask_for_export, correct_sample, count_in_export, exported, open_sample, press, sample_text,
  saved_deck, screen, with_sample,
}

test "a bad folder is refused, and nothing is exported" with scenarios {
  with_sample(() => {
    expect run_command("nowhere --export") == CommandResult {
      exit_code: 1,
      stderr: "copyfit: nowhere/widths.csv: no such file or folder\n",
    }

    write_file("sale/copy.json", each("", `{"smallprint": "Terms"}`, `{"small_print": ["Terms"]}`))
    expect run_command("sale --export").stderr.starts_with("copyfit: copy.json is damaged")

    write_file("sale/data.csv", "town\n")
    expect run_command("sale --export")
      == CommandResult { exit_code: 1, stderr: "copyfit: data.csv has no rows below its header\n" }
    expect read_file("sale/final.txt") is none
  })
}

test "Ctrl-Q quits, and Ctrl-C isn't a success" with scenarios {
  with_sample(
    () => for (key, code) in [(ctrl_q, 0), (ctrl_c, 130)] {
      process = open_sample()
      process.type_text(key)
      expect process.wait_for_exit(1s) == code
    }
  )
}

test "it says so if there's no terminal" with scenarios {
  with_sample(() => {
    ending = run_command("sale")
    expect ending.exit_code == 1 and ending.stderr.contains("can't use the terminal")
  })
}

test "a second form is refused, though an export may run beside the first" with scenarios {
  with_sample(() => {
    first = open_sample()
    second = start_command("sale", has_terminal: true)
    expect second.wait_for_exit(1s) == 1 and screen(second).contains("open in another form")
    first.type_text("!")
    expect run_command("sale --export").exit_code == 3
    press(first, "?", "is here!?")
  })
}

test "a form doesn't open on damaged copy, which it would save over" with scenarios {
  with_sample(() => {
    damaged = `{"headlines": ["Precious"`
    write_file("sale/copy.json", damaged)
    process = start_command("sale", has_terminal: true)
    expect process.wait_for_exit(1s) == 1 and screen(process).contains("copy.json is damaged")
    expect read_file("sale/copy.json") == damaged
  })
}

test "Ctrl-X takes in a corrected price, and only the next one exports" with scenarios {
  with_sample(() => {
    process = open_sample()
    write_file("sale/data.csv", sample_text("data.csv").replace("£499", "£449") + "York,lamp,£25\n")
    press(process, ctrl_x, "data.csv changed. Check, and press Ctrl-X again")
    expect read_file("sale/final.txt") is none
    press(process, "", "4 spaces × 9 rows")
    press(process, "", "2 of 36 versions not ready")

    press(process, ctrl_x, "Wrote final.txt: 34 versions ready, 2 not ready")
    from_form = sample_text("final.txt")
    expect from_form.contains("£449") and not from_form.contains("£499")
    expect run_command("sale --export").exit_code == 3 and sample_text("final.txt") == from_form
  })
}

test "Ctrl-X takes in none of the files while one is refused" with scenarios {
  with_sample(() => {
    process = open_sample()
    press(process, ctrl_x, "Wrote final.txt")
    earlier = sample_text("final.txt")

    correct_sample("spaces.csv", "64,1000", "64,wide")
    correct_sample("data.csv", "£499", "£449")
    press(process, ctrl_x, "spaces.csv, line 2: the width must be a number")
    press(process, ctrl_r, "Row 1: Ely · sofa · £499")
    press(process, "{ctrl_r}!", "is here!")

    correct_sample("spaces.csv", "64,wide", "64,700")
    press(process, "{backspace}{ctrl_x}", "spaces.csv and data.csv changed")
    expect sample_text("final.txt") == earlier

    press(process, ctrl_x, "Wrote final.txt")
    expect count_in_export("Bus shelter · Row 1: Ely · sofa · £449") == 1
    expect exported("Bus shelter", 1).headline == "Headline / Ely, your new / sofa is here"
  })
}

test "new files bring their blanks and overflows, and my place in my wordings stays"
    with scenarios {
  with_sample(() => {
    process = open_sample()
    press(process, "{tab}{ctrl_u}In \{city}{home}", "Can't be measured")
    correct_sample("widths.csv", "Sans Bold,I,278", "Sans Bold,I,60000")
    correct_sample("spaces.csv", "Skyscraper", "Tower")
    correct_sample("data.csv", "town,", "city,")
    press(process, ctrl_x, "widths.csv, spaces.csv and data.csv changed")
    expect saved_deck().headlines[1] == `In {city}`
    for text in [`Blanks: {city} {product}`, "32 over", "Tower", "“In” is wider"] {
      expect screen(process).contains(text)
    }

    press(process, "Sale ", `Sale In {city}`)
  })
}

test "a file that's only saved again hasn't changed" with scenarios {
  with_sample(() => {
    process = open_sample()
    write_file("sale/data.csv", sample_text("data.csv"))
    press(process, ctrl_x, "Wrote final.txt")
  })
}

test "a file has changed even if only its line endings have" with scenarios {
  with_sample(() => {
    process = open_sample()
    correct_sample("data.csv", "\n", "\r\n")
    press(process, ctrl_x, "data.csv changed. Check, and press Ctrl-X again to export.")
    expect read_file("sale/final.txt") is none

    press(process, ctrl_x, "Wrote final.txt: 30 versions ready, 2 not ready")
    expect sample_text("final.txt").ends_with("=== 30 versions ready, 2 not ready\n")
  })
}

test "the review follows a campaign that has lost the selected version" with scenarios {
  with_sample(() => {
    process = open_sample()
    press(process, "{ctrl_r}{end}", "Row 8: St Ives · café table · £119")
    write_file("sale/data.csv", "town,product,price\nEly,sofa,£499\n")
    press(process, ctrl_x, "4 spaces × 1 row")
    shown = screen(process)
    expect shown.contains("4 versions ready") and shown.contains("Row 1: Ely · sofa · £499")
    expect shown.count("✓") == 4 and shown.count("Row ") == shown.count("Row 1:")
  })
}

// Each file's correction keeps its size, and changes what's exported.
table CsvFile | file: Str    | wrong: Str        | right: Str {
  widths      | "widths.csv" | "Sans Bold,e,556" | "Sans Bold,e,999"
  spaces      | "spaces.csv" | "20,140"          | "20,240"
  rows        | "data.csv"   | "£499"            | "£449"
}

type Edit = restore | correct | spoil(Damage)
type Damage = missing | empty | not_utf8
type Presses = Int where 0 <= it <= 2
data Step { target: CsvFile, change: Edit, switches_screen: Bool, exports: Presses }

test "Ctrl-X exports the files as they are, once it has taken them in" (steps: [Step; 5])
    with scenarios {
  with_sample(() => {
    write_file("sale/data.csv", "town,product,price\nEly,sofa,£499\n")
    originals = CsvFile.all.map(target => sample_text(target.file))
    var taken_in = originals
    process = open_sample()
    for step in steps {
      (path, original) = ("sale/{step.target.file}", originals[Int(step.target)])
      match step.change {
        :restore => write_file(path, original)
        :correct => write_file(path, original.replace(step.target.wrong, step.target.right))
        :spoil(:missing) => remove_file(path)
        :spoil(:empty) => write_file(path, "")
        :spoil(:not_utf8) => write_file(path, [0xff])
      }

      if step.switches_screen { process.type_text(ctrl_r) }
      for _ in 0..step.exports {
        // A fresh start says what the folder should give.
        if run_command("sale --export").stderr.strip_prefix("copyfit: ") is some(reason) {
          expect ask_for_export(process, reason.trim()) is none
          continue
        }

        expected = sample_text("final.txt")
        current = CsvFile.all.map(target => sample_text(target.file))
        changed = CsvFile.all.filter(target => current[Int(target)] != taken_in[Int(target)])
        taken_in = current
        match changed.first() {
          some(first) => expect ask_for_export(process, first.file) is none
          none => expect ask_for_export(process, "Wrote final.txt") == expected
        }

        shown = screen(process)
        expect CsvFile.all.filter(target => shown.contains(target.file)) == changed
      }
    }
  })
}

test "a phrase that's typed with no-break spaces is kept whole" with scenarios {
  with_sample(() => {
    write_file("sale/widths.csv", sample_text("widths.csv") + each("", "Sans Bold,U+00A0,278\n"))
    press(open_sample(), "{ctrl_u}Only five\u{a0}pounds{ctrl_x}", "Wrote final.txt")
    expect exported("Skyscraper", 1).headline == "Headline / Only / five\u{a0}pounds"
  })
}

test "a tie that's typed with Ctrl-T is exported, saved and shown again" with scenarios {
  with_sample(() => {
    process = open_sample()
    for help in ["ctrl+t tie", "ctrl+x export", "ctrl+r review versions", "ctrl+q quit"] {
      expect screen(process).contains(help)
    }

    press(process, "{ctrl_u}Get free delivery now{ctrl_x}", "Wrote final.txt")
    expect exported("Skyscraper", 1).headline == "Headline / Get free / delivery now"

    press(process, "{ctrl_u}Get free{ctrl_t}delivery now", "Get free‿delivery now")
    press(process, ctrl_x, "Wrote final.txt")
    expect exported("Skyscraper", 1).headline == "Headline / Get / free\u{a0}delivery / now"

    process.type_text(ctrl_q)
    expect process.wait_for_exit(1s) == 0
    expect saved_deck().headlines[0] == "Get free\u{a0}delivery now"
    expect screen(open_sample()).contains("Get free‿delivery now")
  })
}

test "tied words that are too wide are over, and not faulty" with scenarios {
  with_sample(() => {
    process = open_sample()
    press(process, "{ctrl_u}Winter{ctrl_t}sale{ctrl_t}now on", "Winter‿sale‿now on")
    expect screen(process).contains("24 used  8 over") and not screen(process).contains("faulty")
  })
}

test "the review's help has room for every key" with scenarios {
  with_sample(() => {
    process = open_sample()
    press(process, ctrl_r, "a next awkward")
    for help in ["n next not ready", "back", "ctrl+x export", "ctrl+q quit"] {
      expect screen(process).contains(help)
    }
  })
}

test "a quick move back to the headline leaves the small print alone" with scenarios {
  with_sample(() => {
    before = saved_deck()
    process = open_sample()
    click_on_headline = click(6, 4)
    (away, back) = each((shift_tab, tab), (tab, shift_tab), (tab, click_on_headline[..]))
    process.type_text(away)
    if each(none, 20ms, 150ms) is some(gap) { _ = tasks.sleep(gap) }
    process.type_text(back)
    _ = tasks.sleep(10ms)
    shown = screen(process)
    expect shown.count("▸") == 1 and shown.lines()[2].contains("▸ Preferred")

    press(
      process,
      "{ctrl_u}New headline{ctrl_x}",
      "Wrote final.txt: 30 versions ready, 2 not ready",
    )
    var expected = copy before
    expected.headlines[0] = "New headline"
    expect saved_deck() == expected
  })
}

const unquoted_price = "town,product,price,\nEly,sofa,£1,299\n"
const unnamed_column_reason = "line 2: a column with no name must be empty."

test "a price whose comma spills into a column with no name is refused" with scenarios {
  with_sample(() => {
    write_file("sale/data.csv", unquoted_price)
    expect run_command("sale --export") == CommandResult {
      exit_code: 1,
      stderr: "copyfit: data.csv, {unnamed_column_reason} "
        + "Quote a cell that has a comma, or name the column\n",
    }

    process = start_command("sale", has_terminal: true)
    expect process.wait_for_exit(1s) == 1 and screen(process).contains("data.csv, line 2: ")
    expect read_file("sale/final.txt") is none
  })
}

test "Ctrl-X refuses a price that spills into a column with no name" with scenarios {
  with_sample(() => {
    process = open_sample()
    write_file("sale/data.csv", unquoted_price)
    for _ in 0..2 {
      expect ask_for_export(process, "data.csv, {unnamed_column_reason}") is none
    }
  })
}

test "a column with no name is accepted if it's empty, or comes first" with scenarios {
  with_sample(() => {
    (data, price) = each(
      ("town,product,price,\nEly,sofa,\"£1,299\",\n", "£1,299"),
      (",town,product,price\n1,Ely,sofa,£499\n", "£499"),
    )
    write_file("sale/data.csv", data)
    expect run_command("sale --export")
      == CommandResult { stdout: "Wrote final.txt: 4 versions ready, 0 not ready\n" }
    expect count_in_export("February. {price} at") == 4
  })
}

test "a box's width that spills into a column with no name is refused" with scenarios {
  with_sample(() => {
    var lines = sample_text("spaces.csv").lines().map(line => "{line},\n")
    lines[1] = "Bus shelter,headline,Sans Bold,64,1,000,3\n"
    write_file("sale/spaces.csv", lines.join(""))
    ending = run_command("sale --export")
    expect ending.exit_code == 1
      and ending.stderr.starts_with("copyfit: spaces.csv, {unnamed_column_reason}")
  })
}
