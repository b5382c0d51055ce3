// One field above a button, which is either ours or the library's.
data Rig {
  is_ours: Bool,
  text: Text,
  editor: Editor,
  session: ui.Session,
  passed_on: Size = 0,
  entered: Size = 0,
}

fn Rig.new(is_ours: Bool, text: Str) -> Rig {
  Rig { is_ours, text, editor: Editor.new([]), session: ui.Session.new((12, 9)) }
}

fn Rig.press(edit self, keys: Str) -> tui.Frame {
  @session.send_keys(keys)
  @session.render((edit provider) => with ui.View = edit provider {
    is_entered = if @is_ours {
      show("field", edit @text, edit @editor, "Type the small print")
    } else {
      ui.text_input("field", edit @text, placeholder: "Type the small print", max_rows: max_rows)
    }

    if is_entered { @entered += 1 }
    _ = ui.button("other", "Other")
    ui.on_event(_ => {
      @passed_on += 1
      false
    })
  })
}

const some_keys: List<Text> = [
  "a", " ", "é", "字", "two words ", "\n", "\r", "\t", "\x7f", "\x01", "\x02", "\x04", "\x05",
  "\x06", "\x07", "\x08", "\x0b", "\x0e", "\x10", "\x11", "\x12", "\x13", "\x15", "\x17", "\x18",
  "\x19", "\x1a", "\x1f", "\x1b", "\x1b\r", "\x1bb", "\x1bd", "\x1bf", "\x1b[A", "\x1b[B", "\x1b[C",
  "\x1b[D", "\x1b[H", "\x1b[F", "\x1b[3~", "\x1b[5~", "\x1b[1;3A", "\x1b[1;3B", "\x1b[1;5D",
  "\x1b[200~one\rtwo\t\r\x1b[201~", "\x1b[<0;3;1M\x1b[<0;3;1m", "\x1b[<0;2;2M\x1b[<0;2;2m",
  "\x1b[<65;3;1M",
]

test "without ties, it looks and acts as the library's input does" (choices: [u8; 30]) {
  start = each("", "Our winter sale is now on", "a\nb\nc\nd\ne\nf\ng\nh")
  var ours = Rig.new(true, start), theirs = Rig.new(false, start)
  expect ours.press("").runs() == theirs.press("").runs()
  for choice in choices {
    key = some_keys[choice % some_keys.size]
    (drawn, expected) = (ours.press(key), theirs.press(key))
    expect drawn.runs() == expected.runs() and drawn.cursor == expected.cursor
    expect (ours.text, ours.entered, ours.passed_on)
      == (theirs.text, theirs.entered, theirs.passed_on)
  }
}

test "Ctrl-T types a tie at the cursor, which is deleted and undone like any letter" {
  var rig = Rig.new(true, "StIves")
  expect rig.press("\x01\x06\x06\x14.").text().starts_with("St‿.Ives")
    and rig.text == "St\u{a0}.Ives"
  expect rig.press("\x1f").text().starts_with("StIves") and rig.text == "StIves"
  expect rig.press("\x14\x7f").text().starts_with("StIves") and rig.text == "StIves"
}

test "a pasted tie is marked, and a pasted mark isn't a tie" {
  var rig = Rig.new(true, "")
  expect rig.press("\x1b[200~a\u{a0}b‿c\x1b[201~").text().starts_with("a‿b‿c")
  expect rig.text == "a\u{a0}b‿c"
}

test "the arrows move through tied words as they're drawn" {
  var ours = Rig.new(true, "Get it free\u{a0}now or later")
  var theirs = Rig.new(false, "Get it free‿now or later")
  for key in ["", "\x1b[A", "\x1b[A", "\x1b[B"] {
    expect ours.press(key).cursor == theirs.press(key).cursor
  }
}
