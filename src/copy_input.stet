// A text input in which Ctrl-T types a tie, and each tie is shown as a mark. `ui.text_input` can't
// insert at its cursor or draw one character as another, but this is like it in other ways.
import extra/term_ui as ui
import extra/tui { Editor }
import ./letters { tie }

const tie_mark = "‿"

// A longer text scrolls inside its field.
const max_rows = 6

// Returns true when Enter is pressed. `editor` keeps the cursor and what can be undone, and starts
// afresh if `text` was changed elsewhere.
pub fn show(name: Str, edit text: Text, edit editor: Editor, placeholder: Str) -> Bool {
  if editor.text() != text { editor = Editor.with_text(text, []) }

  var is_entered = false
  ui.control(name, width: :fill, has_focus => ui.with_size(height: :fit, (columns, _) => {
    if ui.is_pressed(:enter) { is_entered = true }
    if ui.is_pressed(:char('t'), mods: :ctrl, help: "tie") {
      _ = editor.handle_event(:key(:char(tie), :plain))
    }

    ui.on_event(event => handle(edit editor, event, columns))
    draw(editor, placeholder, columns, has_focus)
  }))

  text = editor.text()
  is_entered
}

// Returns false for an event that's left to the form.
fn handle(edit editor: Editor, event: tui.Event, columns: Size) -> Bool {
  if event is :key(:up | :down, :plain) {
    if editor.move_by_row(event is :key(:down, _), columns) { return true }
  }

  // The editor would take these keys even with no other line to go to, for a history that we don't
  // keep. The form needs the arrows to move between fields, and Ctrl-P and Ctrl-N are left with
  // them, as `ui.text_input` leaves them.
  is_vertical = event is :key(:up | :down, :plain) | :key(:char('p' | 'n'), :ctrl)
  if is_vertical and not editor.text().has('\n') { return false }
  editor.handle_event(event)
}

// Only the drawing has marks, so a mark that's typed as itself is never taken for a tie.
fn draw(editor: Editor, placeholder: Str, columns: Size, has_focus: Bool) {
  var shown = Editor.new([])
  shown.set_text(marked(editor.before_cursor), marked(editor.after_cursor))
  (rows, cursor) = shown.visible_rows(columns, max_rows)
  ui.canvas(height: :fixed(rows.size), (edit frame) => {
    for at, row in rows { frame.put_row(0, at, row) }
    if editor.text().is_empty() { frame.put(0, 0, placeholder, ui.theme().muted) }
    if has_focus { frame.cursor = cursor }
  })
}

fn marked(text: Str) -> Text { text.replace("{tie}", tie_mark) }
