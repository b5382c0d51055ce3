// The screen that lists every version, and shows one with its line breaks.
import extra/term_ui as ui
import ./app { App }
import ./boxes { TextBox }
import ./campaign { Part, version_title }
import ./choices { Attempt }
import ./drafts
import ./flaws
import ./letters { Letter, text_of }
import ./overflow
import ./styles
import ./versions
import ./wrap { Line }

pub fn show(edit app: App) {
  selected = app.selection.version
  ui.row(() => {
    ui.panel("Versions", width: :percent(40), () => {
      count = app.campaign.version_count()
      app.selection.version =
        ui.list("versions", count, app.selection.version, version => list_item(app, version))
    })

    preview(app, app.selection.version)
  })

  if ui.is_pressed(:char('n'), help: "next not ready") {
    app.selection.find_reported(app.campaign, app.survey)
  }

  if ui.is_pressed(:char('a'), help: "next awkward") {
    app.selection.find_awkward(app.campaign, app.survey.deck)
  }

  if ui.is_pressed(:escape, help: "back") or ui.is_pressed(:char('r'), mods: :ctrl) {
    app.is_reviewing = false
  }

  if app.selection.version != selected or not app.is_reviewing { app.selection.search = :idle }
  show_search(edit app)
}

fn show_search(edit app: App) {
  match app.selection.search {
    :idle => {}
    :found_none => ui.label("No version is awkward.", style: styles.good)
    :running(tried) => {
      percent = tried * 100 / app.campaign.version_count()
      ui.label("Looking for an awkward version… {percent}%", style: styles.warning)
      if ui.every("search", 1ms) { app.selection.continue_search(app.campaign, app.survey.deck) }
    }
  }
}

fn list_item(app: App, version: Size) {
  row_title = app.campaign.row_title(app.campaign.row_of(version))
  title = version_title(app.campaign.space_of(version).name, row_title)
  match versions.ad_at(app.campaign, app.deck(), version) {
    none => ui.label("✗ {title}", style: styles.bad)
    some(ad) if ad.is_awkward() => ui.label("△ {title}", style: styles.warning)
    some(_) => ui.label("✓ {title}")
  }
}

fn preview(app: App, version: Size) {
  row = app.campaign.row_of(version)
  space = app.campaign.space_of(version)
  is_ready = versions.ad_at(app.campaign, app.deck(), version) is not none
  ui.panel(space.name, width: :fill, padding: (1, 0), () => {
    ui.scroll("preview", () => ui.column(gap: 1, () => {
      ui.text(app.campaign.row_title(row), style: styles.muted)
      for part in Part.all {
        if space.box(part) is some(box) { ui.column(() => show_box(app, row, part, box, is_ready)) }
      }
    }))
  })
}

fn show_box(app: App, row: Size, part: Part, box: TextBox, is_ready: Bool) {
  candidates =
    drafts.candidates_of(app.deck().wordings(part), app.campaign.columns, app.campaign.rows[row])
  (rank, Attempt { trial, is_short }) = choices.settle(box, part, candidates)

  heading = versions.heading(part, rank, is_short and trial is :fits(_))
  title = "{heading} · room for {box.max_lines.with_noun("line", "lines")}"
  ui.label(title, style: styles.heading)
  if trial is :fits(measured) {
    lines = box.best_lines(part, measured)
    show_lines(box, measured.text, lines)
    if is_ready {
      for flaw in flaws.of(part, measured.text, lines) {
        ui.text("△ {flaw.message}", style: styles.warning)
      }
    }
  } else if trial is :overflows(measured, lines) {
    show_lines(box, measured.text, lines)
  }

  if overflow.objection(box, trial) is some(reason) { ui.text("✗ {reason}", style: styles.bad) }
}

// A terminal's letters are all one width, so a number says how full each line really is.
fn show_lines(box: TextBox, text: [Letter], lines: [Line]) {
  for at, line in lines {
    is_inside = at < box.max_lines and line.width <= box.room()
    ui.row(gap: 1, () => {
      style = if is_inside { styles.good } else { styles.bad }
      ui.label(
        "{overflow.percent_of_line(box, line.width)}% │",
        style: style,
        align: :right,
        width: :fixed(7),
      )
      ui.text(text_of(text[line.start..line.end]), width: :fill)
    })
  }
}
