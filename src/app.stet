// The state of the form, and what the copywriter can do to it. It knows nothing of the screen.
import extra/tui { Editor }
import ./campaign { Campaign }
import ./deck { Deck, Field }
import ./selection { Selection }
import ./slices
import ./survey { Overflow, SpaceOverflows, Survey }

pub data Notice { text: Text, is_bad: Bool }

// The state is copied for every key, so the campaign is shared.
pub type App {
  pub readonly campaign: Frozen<Campaign>,
  pub readonly survey: Survey,
  pub active: Field = Field { part: :headline },
  pub editors: Map<Field, Editor> = Map(),  // Each has its field's cursor, and what can be undone.
  pub is_reviewing: Bool = false,
  pub selection: Selection = Selection {},
  pub export_notice: Notice? = none,  // It lasts until the deck changes.
  pub save_error: Text? = none,
}
  claim @survey.is_of(@campaign)

pub fn App.new(take supplied: Campaign, take written: Deck) -> App {
  var app = App { campaign: Frozen.of(supplied), survey: Survey.new(Deck {}) }
  app.set_deck(written)
  app
}

// The survey holds the only deck, so its counts can't be those of an earlier one.
pub fn App.deck(self) -> read Deck { @survey.deck }

fn App.set_deck(edit self, take written: Deck) {
  written.add_spares()
  @export_notice = none
  @survey = Survey.new(written)
  @continue_survey()
}

// Replaces the campaign, and starts the counts again.
pub fn App.take_in(edit self, take supplied: Campaign) {
  require supplied.version_count() > 0
  claim identical(@campaign.value, old supplied)
  claim @deck() == (old self).deck() and @active == old @active
  claim @selection.version < @campaign.version_count()

  @selection.version = min(@selection.version, supplied.version_count() - 1)
  @selection.search = :idle
  @survey = Survey.new(@deck())
  @campaign = Frozen.of(supplied)
  @continue_survey()
}

pub fn App.is_surveying(self) -> Bool { not @survey.is_done(@campaign) }

pub fn App.continue_survey(edit self) {
  first = @campaign.first_version_of(@survey.rows_done)
  max_bytes = if @is_reviewing { slices.bytes_in_review } else { slices.bytes_in_form }
  @survey.advance(@campaign, slices.size(@campaign, @deck(), first, max_bytes))
}

// The active wording's worst overflow in each space, among the rows that have been tried.
pub fn App.worst_overflows(self) -> List<SpaceOverflows> {
  claim survey.is_worst_first(result)
  claim every shown in result {
    survey.occurs(shown.worst, @campaign, @deck(), @active.part, @active.rank)
  }

  // No overflow is hidden behind a milder one.
  claim every found: Overflow {
    if found.row < @survey.rows_done
        and survey.occurs(found, @campaign, @deck(), @active.part, @active.rank) {
      survey.stands_for(result, found)
    }
  }

  @survey.of(@active.part).wordings[@active.rank].worst_overflows()
}

pub fn App.write(edit self, field: Field, take text: Text) {
  var written = copy @deck()
  written.write(field, text)
  @set_deck(written)
}

// The field this many places after the active one.
pub fn App.neighbor(self, step: Int) -> Field? {
  fields = @deck().fields()
  fields.get((fields.find(@active) else panic("fields are never removed")) + step)
}

// Moves the active wording in the order of preference. It stays within its part.
pub fn App.reorder(edit self, step: Int) {
  other = @neighbor(step) else return
  if other.part != @active.part { return }

  var written = copy @deck()
  written.write(other, @deck().text(@active))
  written.write(@active, @deck().text(other))
  @set_deck(written)
  @active = other
}
