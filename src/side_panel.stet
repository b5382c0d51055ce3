// The panel beside the form, which shows the active wording's mistakes and worst overflows.
import extra/term_ui as ui
import ./app { App }
import ./choices
import ./drafts { Candidate }
import ./overflow
import ./spacing
import ./styles
import ./survey { FoundMistake, Overflow, SpaceOverflows }
import ./versions { wording_title }

const page_rows = 10

pub fn show(app: App) {
  title = wording_title(app.active.part, app.active.rank)
  ui.panel("Overflows · {title}", width: :percent(45), padding: (1, 0), () => {
    // Each wording's list has its own name, so that it starts at the top.
    ui.scroll(title, takes_focus: false, () => ui.column(gap: 1, () => findings(app)))
  })

  // The form's own scrolling would take these keys first.
  ui.intercept_keys(event => {
    match event {
      :key(:page_down, _) => ui.scroll_by(title, page_rows)
      :key(:page_up, _) => ui.scroll_by(title, -page_rows)
      else => return false
    }

    true
  })
}

fn findings(app: App) {
  if spacing.tidy(app.deck().text(app.active)).is_empty() {
    return ui.text(
      "What you type here is tried in every space, with every row.",
      style: styles.muted,
    )
  }

  if app.campaign.spaces.all(space => space.box(app.active.part) is none) {
    return ui.text("No space has a box for this.", style: styles.muted)
  }

  tally = app.survey.of(app.active.part).wordings[app.active.rank]
  if app.is_surveying() {
    ui.text("So far, in {app.survey.rows_done.with_noun("row", "rows")}:", style: styles.muted)
  }

  if tally.first_mistake is some(found) { show_mistake(app, found, tally.mistakes) }
  for found in app.worst_overflows() { show_overflows(app, found) }
  if tally.mistakes + tally.overflows == 0 { ui.text("Fits everywhere.", style: styles.good) }
}

fn show_mistake(app: App, found: FoundMistake, count: Size) {
  ui.column(() => {
    ui.text("Can't be measured in {count.with_noun("version", "versions")}", style: styles.bad)
    ui.label(app.campaign.row_title(found.row), style: styles.muted)
    ui.text("{app.campaign.spaces[found.space].name}: {found.mistake.message()}")
  })
}

fn show_overflows(app: App, found: SpaceOverflows) {
  worst = found.worst
  (outcome, style) = match worst.used {
    none => ("This version isn't ready", styles.bad)
    some(0) => ("This version uses the preferred", styles.warning)
    some(rank) => ("This version uses fallback {rank}", styles.warning)
  }

  ui.column(() => {
    ui.row(gap: 1, () => {
      ui.label(app.campaign.spaces[worst.space].name, style: styles.heading, width: :fill)
      ui.label(overflow.amount_text(worst.tenths), style: style)
    })

    ui.label(app.campaign.row_title(worst.row), style: styles.muted)
    ui.text(objection(app, worst))
    ui.text(outcome, style: style)
    if found.rows > 1 {
      ui.label(
        "{(found.rows - 1).with_noun("more row is", "more rows are")} over",
        style: styles.muted,
      )
    }
  })
}

fn objection(app: App, found: Overflow) -> Text {
  box = app.campaign.spaces[found.space].box(app.active.part) else panic("only a box can overflow")
  candidate =
    Candidate.of(app.deck().text(app.active), app.campaign.columns, app.campaign.rows[found.row])
  attempt = choices.try_candidate(box, app.active.part, candidate)
  overflow.objection(box, attempt.trial) else panic("the survey is of the current deck")
}
