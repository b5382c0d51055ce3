// The fields in which the copy is typed.
import extra/term_ui as ui
import extra/tui { Run }
import ./app { App }
import ./campaign { Part }
import ./copy_input
import ./deck { Field }
import ./styles
import ./survey { Tally }

pub fn show(edit app: App) {
  follow_focus(edit app)

  // These come first, or the arrows would only scroll.
  if ui.is_pressed(:up) { move_focus(app, -1) }
  if ui.is_pressed(:down) { move_focus(app, 1) }
  if ui.is_pressed(:up, mods: :alt, help: "prefer") { reorder(edit app, -1) }
  if ui.is_pressed(:down, mods: :alt) { reorder(edit app, 1) }

  ui.scroll("fields", takes_focus: false, () => for part in Part.all { show_part(edit app, part) })
}

fn control_name(field: Field) -> Text { "{field.part.name} {field.rank}" }

// The focus decides which field is active. It's set from the active field only when the form comes
// on screen, since at any other time that could undo a move that was just made.
fn follow_focus(edit app: App) {
  fields = app.deck().fields()
  focused = fields.first_where(field => ui.has_focus(control_name(field)))
    else return ui.autofocus(control_name(app.active))
  if focused == app.active { return }

  // Scrolling to the input alone would leave the form's first two rows out of sight.
  if focused == fields[0] { ui.scroll_to("fields", 0) }
  app.active = focused
}

fn move_focus(app: App, step: Int) {
  if app.neighbor(step) is some(field) { ui.focus(control_name(field)) }
}

fn reorder(edit app: App, step: Int) {
  app.reorder(step)
  ui.focus(control_name(app.active))
}

fn show_part(edit app: App, part: Part) {
  unfilled = app.survey.of(part).unfilled
  note = if unfilled == 0 {
    ""
  } else {
    " · holds back {unfilled.with_noun("version", "versions")}"
  }

  ui.panel("{part.title}{note}", height: :fit, () => {
    for field in app.deck().fields().filter(field => field.part == part) {
      show_field(edit app, field)
    }
  })
}

fn show_field(edit app: App, field: Field) {
  ui.row(gap: 1, () => {
    if app.active == field {
      ui.label("▸ {caption(field)}", style: styles.heading)
    } else {
      ui.label("  {caption(field)}", style: styles.muted)
    }

    tally = app.survey.of(field.part).wordings[field.rank]
    ui.styled_text(counts(tally), wraps: false, align: :right, width: :fill)
  })

  ui.row(padding: (2, 0), () => {
    var text = app.deck().text(field)
    edit editor = app.editors.get_or_insert(field, tui.Editor.new([]))
    if copy_input.show(control_name(field), edit text, edit editor, hint(field)) {
      move_focus(app, 1)
    }

    if text != app.deck().text(field) { app.write(field, text) }
  })
}

fn caption(field: Field) -> Text {
  if field.part is :small_print { return "Required" }
  if field.rank == 0 { "Preferred" } else { "Fallback {field.rank}" }
}

fn hint(field: Field) -> Text {
  if field.rank == 0 { "Type the {field.part.title.lower_ascii()}" } else { "Add a shorter one" }
}

fn counts(tally: Tally) -> List<Run> {
  var runs = List<Run>()
  for (count, label, style) in [
    (tally.used, "used", styles.good),
    (tally.overflows, "over", styles.warning),
    (tally.mistakes, "faulty", styles.bad),
  ] {
    if count > 0 {
      runs.push(Run { text: "  {count.with_commas()} {label}", style })
    }
  }

  runs
}
