// What Ctrl-X does once the CSV files have changed under an open form.
import server/scenarios { read_file, remove_file, run_command, write_file }
import ../testing/keys { backspace, ctrl_r, ctrl_u, ctrl_x, end, home, tab }
import ../testing/machine {
  ask_for_export, correct_sample, count_in_export, exported, open_sample, press, sample_text,
  saved_deck, screen, with_sample,
}

test "Ctrl-X takes in a corrected price, and only the next one exports" with scenarios {
  with_sample(() => {
    process = open_sample()
    write_file("sale/data.csv", sample_text("data.csv").replace("£499", "£449") + "York,lamp,£25\n")
    press(process, ctrl_x, "data.csv changed. Check, and press Ctrl-X again")
    expect read_file("sale/final.txt") is none
    press(process, "", "4 spaces × 9 rows")
    press(process, "", "2 of 36 versions not ready")

    press(process, ctrl_x, "Wrote final.txt: 34 versions ready, 2 not ready")
    from_form = sample_text("final.txt")
    expect from_form.contains("£449") and not from_form.contains("£499")
    expect run_command("sale --export").exit_code == 3 and sample_text("final.txt") == from_form
  })
}

test "Ctrl-X takes in none of the files while one is refused" with scenarios {
  with_sample(() => {
    process = open_sample()
    press(process, ctrl_x, "Wrote final.txt")
    earlier = sample_text("final.txt")

    correct_sample("spaces.csv", "64,1000", "64,wide")
    correct_sample("data.csv", "£499", "£449")
    press(process, ctrl_x, "spaces.csv, line 2: the width must be a number")
    press(process, ctrl_r, "Row 1: Ely · sofa · £499")
    press(process, "{ctrl_r}!", "is here!")

    correct_sample("spaces.csv", "64,wide", "64,700")
    press(process, "{backspace}{ctrl_x}", "spaces.csv and data.csv changed")
    expect sample_text("final.txt") == earlier

    press(process, ctrl_x, "Wrote final.txt")
    expect count_in_export("Bus shelter · Row 1: Ely · sofa · £449") == 1
    expect exported("Bus shelter", 1).headline == "Headline / Ely, your new / sofa is here"
  })
}

test "new files bring their blanks and overflows, and my place in my wordings stays"
    with scenarios {
  with_sample(() => {
    process = open_sample()
    press(process, "{tab}{ctrl_u}In \{city}{home}", "Can't be measured")
    correct_sample("widths.csv", "Sans Bold,I,278", "Sans Bold,I,60000")
    correct_sample("spaces.csv", "Skyscraper", "Tower")
    correct_sample("data.csv", "town,", "city,")
    press(process, ctrl_x, "widths.csv, spaces.csv and data.csv changed")
    expect saved_deck().headlines[1] == `In {city}`
    for text in [`Blanks: {city} {product}`, "32 over", "Tower", "“In” is wider"] {
      expect screen(process).contains(text)
    }

    press(process, "Sale ", `Sale In {city}`)
  })
}

test "a file that's only saved again hasn't changed" with scenarios {
  with_sample(() => {
    process = open_sample()
    write_file("sale/data.csv", sample_text("data.csv"))
    press(process, ctrl_x, "Wrote final.txt")
  })
}

test "a file has changed even if only its line endings have" with scenarios {
  with_sample(() => {
    process = open_sample()
    correct_sample("data.csv", "\n", "\r\n")
    press(process, ctrl_x, "data.csv changed. Check, and press Ctrl-X again to export.")
    expect read_file("sale/final.txt") is none

    press(process, ctrl_x, "Wrote final.txt: 30 versions ready, 2 not ready")
    expect sample_text("final.txt").ends_with("=== 30 versions ready, 2 not ready\n")
  })
}

test "the review follows a campaign that has lost the selected version" with scenarios {
  with_sample(() => {
    process = open_sample()
    press(process, "{ctrl_r}{end}", "Row 8: St Ives · café table · £119")
    write_file("sale/data.csv", "town,product,price\nEly,sofa,£499\n")
    press(process, ctrl_x, "4 spaces × 1 row")
    shown = screen(process)
    expect shown.contains("4 versions ready") and shown.contains("Row 1: Ely · sofa · £499")
    expect shown.count("✓") == 4 and shown.count("Row ") == shown.count("Row 1:")
  })
}

// Each file's correction keeps its size, and changes what's exported.
table CsvFile | file: Str    | wrong: Str        | right: Str {
  widths      | "widths.csv" | "Sans Bold,e,556" | "Sans Bold,e,999"
  spaces      | "spaces.csv" | "20,140"          | "20,240"
  rows        | "data.csv"   | "£499"            | "£449"
}

type Edit = restore | correct | spoil(Damage)
type Damage = missing | empty | not_utf8
type Presses = Int where 0 <= it <= 2
data Step { target: CsvFile, change: Edit, switches_screen: Bool, exports: Presses }

test "Ctrl-X exports the files as they are, once it has taken them in" (steps: [Step; 5])
    with scenarios {
  with_sample(() => {
    write_file("sale/data.csv", "town,product,price\nEly,sofa,£499\n")
    originals = CsvFile.all.map(target => sample_text(target.file))
    var taken_in = originals
    process = open_sample()
    for step in steps {
      (path, original) = ("sale/{step.target.file}", originals[Int(step.target)])
      match step.change {
        :restore => write_file(path, original)
        :correct => write_file(path, original.replace(step.target.wrong, step.target.right))
        :spoil(:missing) => remove_file(path)
        :spoil(:empty) => write_file(path, "")
        :spoil(:not_utf8) => write_file(path, [0xff])
      }

      if step.switches_screen { process.type_text(ctrl_r) }
      for _ in 0..step.exports {
        // A fresh start says what the folder should give.
        if run_command("sale --export").stderr.strip_prefix("copyfit: ") is some(reason) {
          expect ask_for_export(process, reason.trim()) is none
          continue
        }

        expected = sample_text("final.txt")
        current = CsvFile.all.map(target => sample_text(target.file))
        changed = CsvFile.all.filter(target => current[Int(target)] != taken_in[Int(target)])
        taken_in = current
        match changed.first() {
          some(first) => expect ask_for_export(process, first.file) is none
          none => expect ask_for_export(process, "Wrote final.txt") == expected
        }

        shown = screen(process)
        expect CsvFile.all.filter(target => shown.contains(target.file)) == changed
      }
    }
  })
}
