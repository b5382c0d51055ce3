// The whole screen, and the keys that work everywhere.
import extra/term_ui as ui
import ./app { App }
import ./form
import ./review
import ./side_panel
import ./styles

pub fn show(edit app: App) {
  title_bar(app)
  if app.is_reviewing { review.show(edit app) } else { show_writing(edit app) }

  if app.export_notice is some(notice) {
    ui.text(notice.text, style: if notice.is_bad { styles.bad } else { styles.good })
  }

  if app.save_error is some(message) { ui.text(message, style: styles.bad) }
  ui.key_help()

  if ui.is_pressed(:char('q'), mods: :ctrl, help: "quit") { ui.quit() }
  if app.is_surveying() and ui.every("survey", 1ms) { app.continue_survey() }
}

fn show_writing(edit app: App) {
  ui.row(() => {
    form.show(edit app)
    side_panel.show(app)
  })

  blanks = app.campaign.columns.filter(name => not name.is_empty()).map(name => "\{{name}}")
  ui.column(height: :at_most(2), () => ui.text("Blanks: {blanks.join(" ")}", style: styles.muted))
  if ui.is_pressed(:char('r'), mods: :ctrl, help: "review versions") {
    app.is_reviewing = true

    // The library's inputs forget their state when they leave the screen, and ours do the same. So
    // after a review each cursor is at the end of its field, with nothing to undo.
    app.editors.clear()
  }
}

fn title_bar(app: App) {
  (spaces, rows) = (app.campaign.spaces.size, app.campaign.rows.size)
  versions = app.campaign.version_count().with_noun("version", "versions")
  (status, style) = if app.is_surveying() {
    ("Trying every row… {app.survey.rows_done * 100 / rows}%", styles.warning)
  } else if app.survey.reported > 0 {
    ("{app.survey.reported.with_commas()} of {versions} not ready", styles.bad)
  } else {
    ("{versions} ready", styles.good)
  }

  ui.row(gap: 2, () => {
    ui.label("Copy fitting", style: styles.heading)
    size = "{spaces.with_noun("space", "spaces")} × {rows.with_noun("row", "rows")}"
    ui.label(size, style: styles.muted, width: :fill)
    ui.label(status, style: style)
  })
}
