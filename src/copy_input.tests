import ./testing/keys {
  alt, alt_down, alt_up, backspace, click, ctrl, ctrl_left, ctrl_t, ctrl_underscore, delete, down,
  end, enter, escape, home, left, page_up, paste, right, tab, up, wheel_down,
}

// One field above a button, which is either ours or the library's.
data Rig {
  is_ours: Bool,
  text: Text,
  editor: Editor,
  session: ui.Session,
  passed_on: Size = 0,
  entered: Size = 0,
}

fn Rig.new(is_ours: Bool, text: Str) -> Rig {
  Rig { is_ours, text, editor: Editor.new([]), session: ui.Session.new((12, 9)) }
}

fn Rig.press(edit self, keys: Str) -> tui.Frame {
  @session.send_keys(keys)
  @session.render((edit provider) => with ui.View = edit provider {
    is_entered = if @is_ours {
      show("field", edit @text, edit @editor, "Type the small print")
    } else {
      ui.text_input("field", edit @text, placeholder: "Type the small print", max_rows: max_rows)
    }

    if is_entered { @entered += 1 }
    _ = ui.button("other", "Other")
    ui.on_event(_ => {
      @passed_on += 1
      false
    })
  })
}

const typed_texts: List<Text> = ["a", " ", "é", "字", "two words ", paste("one\rtwo\t\r")]

const named_keys: List<Text> = [
  enter,
  tab,
  backspace,
  escape,
  up,
  down,
  right,
  left,
  home,
  end,
  delete,
  page_up,
  alt_up,
  alt_down,
  ctrl_left,
  alt(enter),
  alt("b"),
  alt("d"),
  alt("f"),
]

const control_keys: List<Text> = "abdefghjknpqrsuwxyz_".bytes.map(ctrl)
const mouse_events: List<Text> = [click(3, 1), click(2, 2), wheel_down(3, 1)]
const some_keys: List<Text> = typed_texts + named_keys + control_keys + mouse_events

test "without ties, it looks and acts as the library's input does" (choices: [u8; 30]) {
  start = each("", "Our winter sale is now on", "a\nb\nc\nd\ne\nf\ng\nh")
  var ours = Rig.new(true, start), theirs = Rig.new(false, start)
  expect ours.press("").runs() == theirs.press("").runs()
  for choice in choices {
    key = some_keys[choice % some_keys.size]
    (drawn, expected) = (ours.press(key), theirs.press(key))
    expect drawn.runs() == expected.runs() and drawn.cursor == expected.cursor
    expect (ours.text, ours.entered, ours.passed_on)
      == (theirs.text, theirs.entered, theirs.passed_on)
  }
}

test "Ctrl-T types a tie at the cursor, which is deleted and undone like any letter" {
  var rig = Rig.new(true, "StIves")
  expect rig.press("{ctrl('a')}{ctrl('f').repeat(2)}{ctrl_t}.").text().starts_with("St‿.Ives")
    and rig.text == "St\u{a0}.Ives"
  expect rig.press(ctrl_underscore).text().starts_with("StIves") and rig.text == "StIves"
  expect rig.press("{ctrl_t}{backspace}").text().starts_with("StIves") and rig.text == "StIves"
}

test "a pasted tie is marked, and a pasted mark isn't a tie" {
  var rig = Rig.new(true, "")
  expect rig.press(paste("a\u{a0}b‿c")).text().starts_with("a‿b‿c")
  expect rig.text == "a\u{a0}b‿c"
}

test "the arrows move through tied words as they're drawn" {
  var ours = Rig.new(true, "Get it free\u{a0}now or later")
  var theirs = Rig.new(false, "Get it free‿now or later")
  for key in ["", up, up, down] { expect ours.press(key).cursor == theirs.press(key).cursor }
}
