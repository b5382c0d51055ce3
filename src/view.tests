import ./deck { Deck }
import ./testing/fixtures { sofa_campaign, sofa_deck }
import ./testing/keys { alt_down, alt_up, ctrl_t, down, enter, tab, up }
import ./testing/screens { Screen }

test "a new campaign is ready once all three parts are typed" {
  var screen = Screen.new(Deck {})
  start = screen.press("")
  expect start.contains("6 of 6 versions not ready") and start.contains(`Blanks: {town} {price}`)
  expect screen.press("Sale{enter}{enter}Come in{tab}{tab}")
    .contains("Small print · holds back 6 versions")
  expect screen.press("Terms apply.").contains("6 versions ready")
}

test "there's always a field for another fallback, and the counts follow each key" {
  var screen = Screen.new(Deck {})
  expect screen.press(`Sofas in {town}`).contains("4 used  2 over")
  expect screen.press("{down}Sofas").contains("Fallback 2")
  expect screen.press("{up} now").contains("3 used  3 over")
  expect screen.app.deck().headlines == [`Sofas in {town} now`, "Sofas", ""]
}

test "a wording moves within its part, and the focus goes with it" {
  var screen = Screen.new(Deck { headlines: ["a", "b"], bodies: ["c"], small_print: "d" })
  _ = screen.press("{down}{alt_up}{alt_up}!{down}{alt_down}{down}{down}{alt_up}")
  expect screen.app.deck()
    == Deck { headlines: ["b!", "", "a", ""], bodies: ["c", ""], small_print: "d" }
}

test "the arrows move through a form that's taller than the screen" {
  var screen = Screen.new(Deck { headlines: List.filled(12, "Sale"), small_print: "Terms apply" })
  expect not screen.press("").contains("Terms apply")
  expect screen.press(down.repeat(14) + "!").contains("Terms apply!")
  expect screen.press(up.repeat(14)).contains("╭ Headline")
}

test "a large campaign isn't called ready until its last row has been tried" {
  var supplied = sofa_campaign()
  supplied.rows = List.filled(600, supplied.rows[0]) + [supplied.rows[2]]
  var screen = Screen.of(supplied, sofa_deck())
  for keys in ["", "!"] {
    expect screen.press(keys).contains("Trying every row… 83%")
    screen.session.advance(1ms)
    expect screen.press("").contains("1 of 1,202 versions not ready")
  }
}

test "a large campaign that's taken in is tried from its first row to its last" {
  var screen = Screen.new(sofa_deck()), supplied = sofa_campaign()
  expect screen.press("").contains("1 of 6 versions not ready")
  supplied.rows = [supplied.rows[2]] + List.filled(599, supplied.rows[0]) + [supplied.rows[2]]
  screen.app.take_in(supplied)
  expect screen.press("").contains("Trying every row… 83%")
  screen.session.advance(1ms)
  expect screen.press("").contains("2 of 1,202 versions not ready")
}

test "any keys and clicks work on a screen of any size" (choices: [u8; 20], columns: u8, rows: u8) {
  var screen = Screen.new(sofa_deck())
  screen.session.resize((Int(columns) / 2, Int(rows) / 6))
  _ = screen.press("")
  for choice in choices {
    // The session doesn't know which keys a field's editor takes.
    events = screen.session.active_events() + [:key(:char('a'), :plain), :key(:backspace, :plain)]
    screen.session.send_event(events[choice % events.size])
    _ = screen.press("")
    expect screen.app.deck().fields().has(screen.app.active)
  }
}

test "the last field stays in view as it grows, with its ties" {
  var screen = Screen.new(Deck { headlines: List.filled(12, "Sale") })
  _ = screen.press(down.repeat(14))
  for number in 0..30 {
    expect screen.press(" clause{ctrl_t}{number}").contains("clause‿{number}")
  }
}
