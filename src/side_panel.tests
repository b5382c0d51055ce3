import ./deck { Deck }
import ./testing/fixtures { sofa_campaign, sofa_deck }
import ./testing/keys { down, page_down, tab }
import ./testing/screens { Screen, has_in_order }

test "the panel follows the active field" {
  var screen = Screen.new(sofa_deck())
  headline = screen.press("")
  for text in [
    "Banner",
    "1.0 lines over",
    "Row 2: Wolverhampton",
    "uses fallback 1",
    "1 more row is over",
  ] {
    expect headline.contains(text)
  }

  expect not headline.contains("Poster")
  expect screen.press(down).contains("Fits everywhere.")
  expect screen.press(down).contains("What you type here")

  small_print = screen.press("{tab}{tab}{tab}")
  expect small_print.contains("Row 3: Ashby") and small_print.contains("This version isn't ready")
}

test "a mistake is shown until it's mended" {
  var screen = Screen.new(Deck {})
  expect screen.press(`{town`).contains("Poster: a blank needs both")
  expect not screen.press("}").contains("Can't be measured")
}

test "Page Down reaches the overflows that don't fit on the screen" {
  var supplied = sofa_campaign()
  supplied.spaces = List.filled(6, supplied.spaces[1])
  supplied.spaces[5].name = "Last space"
  var screen = Screen.of(supplied, sofa_deck())
  expect not screen.press("").contains("Last space")
  expect screen.press(page_down.repeat(3)).contains("Last space")
}

test "the panel lists the worst first, each with its own row and amount" {
  var screen = Screen.new(Deck { headlines: [`Our big sofa sale is on in {town}`, "Sale"] })
  expect has_in_order(screen.press(""), [
    "Banner", "2.1 lines over", "Row 3", "2 more rows", "Poster", "0.3 lines over", "Row 3",
  ])
}

test "a fallback's overflow is shown even where it isn't needed" {
  var screen = Screen.new(Deck { headlines: ["Sale", `Sofas in {town}`] })
  expect screen.press(down).contains("This version uses the preferred")
}

test "a wording that no space has a box for isn't said to fit" {
  var supplied = sofa_campaign()
  for edit space in supplied.spaces { space.headline = none }
  var screen = Screen.of(supplied, sofa_deck())
  expect screen.press("").contains("No space has a box for this.")
}
