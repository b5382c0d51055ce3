import ./boxes
import ./samples { box_of, draft_of }

fn amount(box: TextBox, source: Str) -> Text {
  :overflows(lines) = box.try_draft(:body, draft_of(source)) else return "none"
  amount_text(tenths_of_line(box, excess(box, lines)))
}

test "an overflow counts what's too wide and what's left over, and is rounded up" {
  expect amount(box_of(10, 1), "abcdefghij") == "none"
  expect amount(box_of(10, 1), "abcdefghijk") == "0.1 lines over"
  expect amount(box_of(10, 1), "abcdefghijk abcde abcdef") == "1.2 lines over"
  expect amount(box_of(6, 1, type_size: 2), "abcd") == "0.4 lines over"
}

test "the largest overflows are still exact" {
  (box, widest) = (box_of(0.01, 1, type_size: 1_000_000), Int.max_value())
  expect amount_text(tenths_of_line(box, widest)) == "922337203685477580700000.0 lines over"
  expect share_of_line(box, widest).exceeds(share_of_line(box, widest - 1))
}

test "an objection names the words that don't fit" {
  box = box_of(8, 2)
  expect objection(box, :body, draft_of("Sale in Ely")) is none
  expect objection(box, :body, draft_of("In Wolverhampton"))
    == "“Wolverhampton” is wider than the box"
  expect objection(box, :body, draft_of("Big sale in Ely all this week"))
    == "needs 4 lines and has 2, so there's no room for “all this week”"
}

fn rank_among(trials: [boxes.Trial]) -> Size? {
  deciding_rank(trials.map(trial => Attempt { trial }))
}

test "a box is settled by its choice, its mistake or its last resort" {
  fitting = box_of(9, 1).try_draft(:body, draft_of("Sale"))
  expect rank_among([:overflows([]), fitting, :mistaken(:stray_brace)]) == 1
  expect rank_among([:mistaken(:stray_brace), fitting]) == 0
  expect rank_among([:overflows([]), :overflows([]), :empty]) == 1
  expect rank_among([:empty]) is none
}

test "an overflow's lines are filled from the top, with the breaks at hyphens" {
  town = "In Ashby-de-la-Zouch"
  expect amount(box_of(10, 2), town) == "0.5 lines over"
  expect objection(box_of(10, 2), :headline, draft_of(town))
    == "needs 3 lines and has 2, so there's no room for “Zouch”"
  expect objection(box_of(5, 9), :body, draft_of(town)) == "“Ashby-” is wider than the box"
  expect objection(box_of(10, 9), :small_print, draft_of(town))
    == "“Ashby-de-la-Zouch” is wider than the box"
}
