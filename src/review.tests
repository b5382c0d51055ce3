import ./deck { Deck }
import ./testing/fixtures { sofa_campaign, sofa_deck }
import ./testing/keys { ctrl_r, down, escape }
import ./testing/screens { Screen }

test "a version is shown with its breaks, and how full each line is" {
  var screen = Screen.new(sofa_deck())
  poster = screen.press("{ctrl_r}{down}{down}")
  expect poster.contains("40% │ Sofas in ") and poster.contains("65% │ Wolverhampton")

  banner = screen.press(down)
  expect banner.contains("Headline fallback 1") and not banner.contains("Body")
}

test "n goes round the versions that aren't ready" {
  var screen = Screen.new(Deck { ..sofa_deck(), headlines: [`Sofas in {town}`] })
  expect screen.press(ctrl_r).count("✗ Banner") == 2
  for expected in [3, 5, 3] {
    expect screen.press("n").contains("✗ needs 2 lines and has 1")
    expect screen.app.selection.version == expected
  }
}

test "n stays put when all are ready" {
  var screen = Screen.new(Deck { ..sofa_deck(), small_print: "Terms apply." })
  _ = screen.press("{ctrl_r}{down}n")
  expect screen.app.selection.version == 1
}

test "Escape returns to the field that was being typed in" {
  var screen = Screen.new(Deck {})
  expect screen.press("{down}Come{ctrl_r}").contains("nothing is written yet")
  _ = screen.press(escape)
  _ = screen.press(" in")
  expect screen.app.deck().bodies[0] == "Come in"
}

// Only the last row has an awkward version: its poster splits a cell.
fn with_one_awkward(plain_rows: Size) -> Screen {
  var supplied = sofa_campaign()
  supplied.rows = List.filled(plain_rows + 1, supplied.rows[0])
  supplied.rows[plain_rows].cells[0] = "Royal Tunbridge Wells"
  var screen =
    Screen.of(supplied, Deck { ..sofa_deck(), bodies: ["Come in"], small_print: "Terms apply." })
  _ = screen.press(ctrl_r)
  screen
}

test "a stays on the only awkward version" {
  var screen = with_one_awkward(1)
  shown = screen.press("aa")
  expect screen.app.selection.version == 2 and not shown.contains("No version is awkward")
}

test "a says that there's none, until that may have changed" {
  var screen = with_one_awkward(1)

  // A version that isn't ready isn't awkward.
  screen.app.write(deck.Field { part: :small_print }, "")
  shown = screen.press("{down}{down}a")
  expect shown.contains("No version is awkward") and not shown.contains("△")
  expect screen.app.selection.version == 2

  if each(false, true) {
    screen.app.take_in(sofa_campaign())
  } else {
    _ = screen.press("{ctrl_r}{ctrl_r}")
  }

  expect not screen.press("").contains("No version is awkward")
}

test "a searches a large campaign between keys, and stops if I move" {
  var screen = with_one_awkward(600)
  expect screen.press("a").contains("Looking for an awkward version… 83%")
  (key, expected) = each(("", 1200), (down, 1), (escape, 0))
  _ = screen.press(key)
  screen.session.advance(1ms)
  expect not screen.press("").contains("Looking") and screen.app.selection.version == expected
}
