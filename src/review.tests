import ./deck { Deck }
import ./samples { sofa_deck }
import ./screens { Screen, down }

const ctrl_r = "\x12"

test "a version is shown with its breaks, and how full each line is" {
  var screen = Screen.new(sofa_deck())
  poster = screen.press("{ctrl_r}{down}{down}")
  expect poster.contains("40% │ Sofas in ") and poster.contains("65% │ Wolverhampton")

  banner = screen.press(down)
  expect banner.contains("Headline fallback 1") and not banner.contains("Body")
}

test "n goes round the versions that aren't ready" {
  var screen = Screen.new(Deck { ..sofa_deck(), headlines: [`Sofas in {town}`] })
  expect screen.press(ctrl_r).count("✗ Banner") == 2
  for expected in [3, 5, 3] {
    expect screen.press("n").contains("✗ needs 2 lines and has 1")
    expect screen.app.selected_version == expected
  }
}

test "n stays put when all are ready" {
  var screen = Screen.new(Deck { ..sofa_deck(), small_print: "Terms apply." })
  _ = screen.press("{ctrl_r}{down}n")
  expect screen.app.selected_version == 1
}

test "Escape returns to the field that was being typed in" {
  var screen = Screen.new(Deck {})
  expect screen.press("{down}Come{ctrl_r}").contains("nothing is written yet")
  _ = screen.press("\x1b")
  _ = screen.press(" in")
  expect screen.app.deck().bodies[0] == "Come in"
}
