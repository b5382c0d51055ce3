import ./lengths { Hundredths }
import ./testing/fixtures { box_of, candidate_of }

fn placed(box: TextBox, sources: [Str]) -> Placed? {
  place(box, :headline, sources.map(candidate_of))
}

// The box has one line of 9 letters.
fn settled(sources: [Str]) -> (Size, Trial) {
  (rank, Attempt { trial, .. }) = settle(box_of(9, 1), :body, sources.map(candidate_of))
  (rank, trial)
}

test "the first wording that fits is chosen, even if a later one is longer" {
  sources = ["our big winter sale", "sale", "big sale"]
  expect placed(box_of(11, 2), sources) == Placed { rank: 0, lines: ["our big", "winter sale"] }
  expect placed(box_of(10, 2), sources) == Placed { rank: 1, lines: ["sale"] }
  expect placed(box_of(3, 9), sources) is none
}

test "a hundredth too narrow is too narrow" {
  expect placed(box_of(26.25, 1, type_size: 8.75), ["abc"]) is not none
  expect placed(box_of(26.24, 1, type_size: 8.75), ["abc"]) is none
}

test "the extremes of size don't overflow the arithmetic" {
  expect placed(box_of(1_000_000, 1, type_size: 0.01), ["abc"]) is not none
  expect placed(box_of(0.01, 1, type_size: 1_000_000), ["abc"]) is none
}

test "a wording that would fit only by splitting its price doesn't fit" {
  expect placed(box_of(5, 2), ["now 5 x off"])?.rank == 0
  expect placed(box_of(5, 2), ["now 5 € off"]) is none
  expect placed(box_of(5, 3), ["now 5 € off"]) == Placed { rank: 0, lines: ["now", "5 €", "off"] }
}

test "a forced line break is kept, even where the text would fit without it" {
  sources = ["big\nsale", "sale"]
  expect placed(box_of(20, 2), sources) == Placed { rank: 0, lines: ["big", "sale"] }
  expect placed(box_of(20, 1), sources) == Placed { rank: 1, lines: ["sale"] }
}

test "an empty wording is passed over, and is never the answer" {
  expect placed(box_of(4, 1), [" ", "sale"])?.rank == 1
  expect placed(box_of(3, 1), ["sale", ""]) is none
  expect placed(box_of(3, 1), []) is none
}

test "a fallback doesn't hide a mistake" {
  mistaken = each(`{twon}`, `{`, "café")
  expect placed(box_of(9, 1), [mistaken, "sale"]) is none
  expect placed(box_of(9, 1), ["sale", mistaken])?.rank == 0
}

test "a box is settled by its choice, its mistake or its last resort" {
  expect settled(["Big winter sale", "Sale", `{`]) is (1, :fits(_))
  expect settled([`{`, "Sale"]) is (0, :mistaken(:stray_brace))
  expect settled(["Big winter sale", "Winter sale", ""]) is (1, :overflows(..))
  expect settled([""]) is (0, :empty)
  expect deciding_rank([Attempt { trial: :empty }]) is none
}

test "a hyphen is avoided with another line, but only if the box has one" {
  (part, candidates) =
    (each(Part.headline, Part.body), [candidate_of("aaaaa bb-cccc-dddd-ee fffff")])
  expect place(box_of(10, 4), part, candidates)?.lines == ["aaaaa", "bb-cccc-", "dddd-ee", "fffff"]
  expect place(box_of(10, 3), part, candidates)?.lines == ["aaaaa bb-", "cccc-dddd-", "ee fffff"]
}

fn town_candidates(sources: [Str], town: Str, short_town: Str) -> List<Candidate> {
  row = Row { cells: [town, short_town] }
  sources.map(source => Candidate.of(source, ["town", "short town"], row))
}

test "a wording is tried in full, then short, and only then gives way" {
  part = each(Part.headline, Part.body)
  candidates = town_candidates([`Sale in {town}`, `In {town}`, "Go"], "Ashby Magna", "Ashby")
  for (width, rank, is_short, line) in [
    (19, 0, false, "Sale in Ashby Magna"),
    (18, 0, true, "Sale in Ashby"),
    (13, 0, true, "Sale in Ashby"),
    (12, 1, true, "In Ashby"),
    (7, 2, false, "Go"),
  ] {
    expect place(box_of(Hundredths.units(width * 100), 1), part, candidates)
      == Placed { rank, is_short, lines: [line] }
  }
}

test "a wording that fits in full is used, however badly it breaks" {
  expect place(box_of(6, 2), :headline, town_candidates([`{town}`], "Ashby-Magna", "Ashby"))
    == Placed { rank: 0, lines: ["Ashby-", "Magna"], flaws: [:hyphen] }
}

test "small print is never shortened" {
  candidates = town_candidates([`In {town}`], "Ashby Magna", "Ashby")
  expect place(box_of(13, 1), :small_print, candidates) is none
}

test "a faulty wording isn't tried again" {
  candidates = town_candidates([`{town}`, "Go"], each("", "Åshby Magna"), "Ashby")
  expect place(box_of(5, 1), :headline, candidates) is none
}

test "a short form with no width is a fault only where it's tried" {
  candidates = town_candidates([`{town}`, "Go"], "Ashby Magna", "Åshby")
  expect place(box_of(11, 1), :headline, candidates)?.lines == ["Ashby Magna"]
  expect place(box_of(10, 1), :headline, candidates) is none
}
