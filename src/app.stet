// The state of the form, and what the copywriter can do to it. It knows nothing of the screen.
import extra/tui { Editor }
import ./campaign { Campaign }
import ./deck { Deck, Field }
import ./slices
import ./survey { Overflow, SpaceOverflows, Survey }
import ./versions { Ad, Version }

pub data Notice { text: Text, is_bad: Bool }

// The search for the next awkward version. It counts the versions that it has tried, after the
// selected one.
pub type Search = idle | running(Size) | found_none

// The state is copied for every key, so the campaign is shared.
pub type App {
  pub readonly campaign: Frozen<Campaign>,
  pub readonly survey: Survey,
  pub active: Field = Field { part: :headline },
  pub editors: Map<Field, Editor> = Map(),  // Each has its field's cursor, and what can be undone.
  pub is_reviewing: Bool = false,
  pub selected_version: Size = 0,
  pub search: Search = :idle,
  pub export_notice: Notice? = none,  // It lasts until the deck changes.
  pub save_error: Text? = none,
}
  claim @survey.is_of(@campaign)

pub fn App.new(take supplied: Campaign, take written: Deck) -> App {
  var app = App { campaign: Frozen.of(supplied), survey: Survey.new(Deck {}) }
  app.set_deck(written)
  app
}

// The survey holds the only deck, so its counts can't be those of an earlier one.
pub fn App.deck(self) -> read Deck { @survey.deck }

fn App.set_deck(edit self, take written: Deck) {
  written.add_spares()
  @export_notice = none
  @survey = Survey.new(written)
  @continue_survey()
}

// Replaces the campaign, and starts the counts again.
pub fn App.take_in(edit self, take supplied: Campaign) {
  require supplied.version_count() > 0
  claim identical(@campaign.value, old supplied)
  claim @deck() == (old self).deck() and @active == old @active
  claim @selected_version < @campaign.version_count()

  @selected_version = min(@selected_version, supplied.version_count() - 1)
  @search = :idle
  @survey = Survey.new(@deck())
  @campaign = Frozen.of(supplied)
  @continue_survey()
}

pub fn App.is_surveying(self) -> Bool { not @survey.is_done(@campaign) }

fn App.slice_from(self, version: Size) -> Size {
  max_bytes = if @is_reviewing { slices.bytes_in_review } else { slices.bytes_in_form }
  slices.size(@campaign, @deck(), version, max_bytes)
}

pub fn App.continue_survey(edit self) {
  @survey.advance(@campaign, @slice_from(@survey.rows_done * @campaign.spaces.size))
}

// The active wording's worst overflow in each space, among the rows that have been tried.
pub fn App.worst_overflows(self) -> List<SpaceOverflows> {
  claim survey.is_worst_first(result)
  claim every shown in result {
    survey.occurs(shown.worst, @campaign, @deck(), @active.part, @active.rank)
  }

  // No overflow is hidden behind a milder one.
  claim every found: Overflow {
    if found.row < @survey.rows_done
        and survey.occurs(found, @campaign, @deck(), @active.part, @active.rank) {
      survey.stands_for(result, found)
    }
  }

  @survey.of(@active.part).wordings[@active.rank].worst_overflows()
}

pub fn App.write(edit self, field: Field, take text: Text) {
  var written = copy @deck()
  written.write(field, text)
  @set_deck(written)
}

// The field this many places after the active one.
pub fn App.neighbor(self, step: Int) -> Field? {
  fields = @deck().fields()
  fields.get((fields.find(@active) else panic("fields are never removed")) + step)
}

// Moves the active wording in the order of preference. It stays within its part.
pub fn App.reorder(edit self, step: Int) {
  other = @neighbor(step) else return
  if other.part != @active.part { return }

  var written = copy @deck()
  written.write(other, @deck().text(@active))
  written.write(@active, @deck().text(other))
  @set_deck(written)
  @active = other
}

// Returns none if the version isn't ready.
pub fn App.ad(self, version: Size) -> Ad? {
  row = @campaign.rows[@campaign.row_of(version)]
  versions.ad_of(@deck(), @campaign.columns, row, @campaign.space_of(version))
}

// Looks only in the rows that the survey has reached.
fn App.first_reported(self, from: Size) -> Size? {
  per_row = @campaign.spaces.size
  for row in @survey.rows_with_reports {
    for version in max(row * per_row, from)..(row + 1) * per_row {
      if @ad(version) is none { return version }
    }
  }

  none
}

pub fn App.select_next_reported(edit self) {
  next = @first_reported(@selected_version + 1) else @first_reported(0)
  if next is some(version) { @selected_version = version }
}

// The survey doesn't look for the best breaks, which would slow typing, so this has to search.
pub fn App.select_next_awkward(edit self) {
  if @search is :idle { @search = :running(0) }
  @continue_search()
}

pub fn App.continue_search(edit self) {
  :running(tried) = @search else return
  (count, per_row) = (@campaign.version_count(), @campaign.spaces.size)
  end = min(tried + @slice_from(@selected_version + 1 + tried), count)
  var in_row = List<Version>()
  for step in tried..end {
    version = (@selected_version + 1 + step) % count
    if step == tried or version % per_row == 0 {
      in_row = versions.of_row(@campaign, @deck(), @campaign.rows[@campaign.row_of(version)])
    }

    if in_row[version % per_row] is :ready(ad) and ad.is_awkward() {
      (@selected_version, @search) = (version, :idle)
      return
    }
  }

  @search = if end == count { :found_none } else { :running(end) }
}
