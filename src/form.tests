import ./deck { Deck }
import ./testing/keys { alt_down, alt_up, click, ctrl_r, down, enter, shift_tab, tab, up }
import ./testing/screens { Screen }

type Move =
  | tab
  | shift_tab
  | enter
  | down
  | up
  | alt_down
  | alt_up
  | click(u8)
  | look_at_review
  | type_letter

// What comes between a move and the next: nothing, a frame, or time for the timers too.
type Gap = nothing | frame | pause

// The model is written from README.md. It has the fields from the top down, and the one I'm in.
data Entry { part: Part, text: Text }
data Model { entries: List<Entry>, at: Int = 0 }

fn Model.move_to(edit self, at: Int) {
  if 0 <= at < @entries.size { @at = at }
}

fn Model.swap_with(edit self, at: Int) {
  if @entries.get(at)?.part != @entries[@at].part { return }
  @entries.swap(@at, at)
  @at = at
}

fn Model.add_spare(edit self) {
  part = @entries[@at].part
  last = @entries.find_last_where(entry => entry.part == part) else panic("it has my field")
  if part is not :small_print and @entries[last].text != "" {
    @entries.insert(last + 1, Entry { part, text: "" })
  }
}

// Counts from 1, past the title, the panels' borders, and a caption above each field.
fn Model.screen_row(self, at: Int) -> Int { 4 + 2 * Int(@entries[at].part) + 2 * at }

// Returns the keys that make the move.
fn Model.make(edit self, move: Move) -> Text {
  count = @entries.size
  match move {
    :tab => @move_to((@at + 1) % count)
    :shift_tab => @move_to((@at + count - 1) % count)
    :enter | :down => @move_to(@at + 1)
    :up => @move_to(@at - 1)
    :alt_down => @swap_with(@at + 1)
    :alt_up => @swap_with(@at - 1)
    :click(choice) => @move_to(choice % count)
    :look_at_review => {}
    :type_letter => @entries[@at].text.add("x")
  }

  @add_spare()
  match move {
    :tab => tab
    :shift_tab => shift_tab
    :enter => enter
    :down => down
    :up => up
    :alt_down => alt_down
    :alt_up => alt_up
    :click(_) => click(6, @screen_row(@at))
    :look_at_review => "{ctrl_r}{ctrl_r}"
    :type_letter => "x"
  }
}

fn entries_of(written: Deck) -> List<Entry> {
  written.fields().map(field => Entry { part: field.part, text: written.text(field) })
}

test "what I type goes into the field that I moved to, however quickly" (moves: [(Move, Gap); 12]) {
  var screen = Screen.new(Deck { headlines: ["a", "b"], bodies: ["c"], small_print: "d" })
  screen.session.resize((80, 50))
  var model = Model { entries: entries_of(screen.app.deck()) }
  for (move, gap) in moves {
    screen.session.send_keys(model.make(move))
    if gap is :nothing { continue }

    shown = screen.press("")
    expect shown.count("▸") == 1 and shown.lines()[model.screen_row(model.at) - 2].contains("▸")
    if gap is :pause {
      screen.session.advance(1s)
      _ = screen.press("")
    }
  }

  _ = screen.press(model.make(:type_letter))
  expect entries_of(screen.app.deck()) == model.entries
}
