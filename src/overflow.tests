import ./campaign { Part }
import ./testing/fixtures { box_of, draft_of }

fn amount(box: TextBox, source: Str) -> Text {
  :overflows(_, lines) = box.try_draft(:body, draft_of(source)) else return "none"
  amount_text(tenths_of_line(box, excess(box, lines)))
}

fn objection_to(box: TextBox, part: Part, source: Str) -> Text? {
  objection(box, box.try_draft(part, draft_of(source)))
}

test "an overflow counts what's too wide and what's left over, and is rounded up" {
  expect amount(box_of(10, 1), "abcdefghij") == "none"
  expect amount(box_of(10, 1), "abcdefghijk") == "0.1 lines over"
  expect amount(box_of(10, 1), "abcdefghijk abcde abcdef") == "1.2 lines over"
  expect amount(box_of(6, 1, type_size: 2), "abcd") == "0.4 lines over"
}

test "the largest overflows are still exact" {
  (box, widest) = (box_of(0.01, 1, type_size: 1_000_000), Int.max_value())
  expect amount_text(tenths_of_line(box, widest)) == "922337203685477580700000.0 lines over"
  expect share_of_line(box, widest).exceeds(share_of_line(box, widest - 1))
}

test "an objection names the words that don't fit" {
  box = box_of(8, 2)
  expect objection_to(box, :body, "Sale in Ely") is none
  expect objection_to(box, :body, "In Wolverhampton") == "“Wolverhampton” is wider than the box"
  expect objection_to(box, :body, "Big sale in Ely all this week")
    == "needs 4 lines and has 2, so there's no room for “all this week”"
}

test "an overflow's lines are filled from the top, with the breaks at hyphens" {
  town = "In Ashby-de-la-Zouch"
  expect amount(box_of(10, 2), town) == "0.5 lines over"
  expect objection_to(box_of(10, 2), :headline, town)
    == "needs 3 lines and has 2, so there's no room for “Zouch”"
  expect objection_to(box_of(5, 9), :body, town) == "“Ashby-” is wider than the box"
  expect objection_to(box_of(10, 9), :small_print, town)
    == "“Ashby-de-la-Zouch” is wider than the box"
}
