import ./choices
import ./drafts { Candidate }
import ./testing/fixtures { box_of }
import ./wording { Row }

// The box is 8 letters wide.
fn flaws_in(part: Part, source: Str) -> List<Flaw>? {
  candidate = Candidate.of(source, ["town", "price"], Row { cells: ["Great Ayton", "2 for £5"] })
  choices.place(box_of(8, 9), part, [candidate])?.flaws
}

test "a split cell is awkward only in a headline, and a lone last word only elsewhere" {
  expect flaws_in(:headline, `{town}`) == [:split_cell]
  expect flaws_in(each(:body, :small_print), `{town}`) == [:lone_word]
}

test "a break at a hyphen is awkward, and can leave a lone word" {
  expect flaws_in(:headline, "well-made") == [:hyphen]
  expect flaws_in(:body, "well-made") == [:hyphen, :lone_word]
  expect flaws_in(:headline, each("well-\nmade", "well- made")) == []
}

test "a last line isn't lone if it has a space or a tie, is forced or is the only one" {
  source = each(`Only {price}`, "Only at 5 €", "Only for\u{a0}you", "Only for\nyou", "Only")
  expect flaws_in(:body, source) == []
}

test "a lone word above a forced break doesn't count" {
  expect flaws_in(:body, "Visit today\nor soon") == []
}
