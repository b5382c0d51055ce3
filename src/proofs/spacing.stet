// How a text's words and gaps change as it grows.
part of spacing

proof fn split_at_separator(
  left: [Char],
  separator: Char,
  right: [Char],
  separates: fn(Char) -> Bool,
) {
  require separates(separator)
  claim (left + [separator] + right).split_where(separates)
    == left.split_where(separates) + right.split_where(separates)
  decreases left.size

  whole = left + [separator] + right
  if left.find_where(separates) is some(end) {
    prove whole.find_where(separates) == end
    prove whole[end + 1..] == left[end + 1..] + [separator] + right
    split_at_separator(left[end + 1..], separator, right, separates)
  } else {
    prove whole.find_where(separates) == left.size
    prove whole[left.size + 1..] == right
  }
}

proof fn last_part_grows(text: [Char], more: [Char], separates: fn(Char) -> Bool) {
  require not more.any(separates)

  spec parts = text.split_where(separates)
  claim (text + more).split_where(separates)
    == parts[..parts.size - 1] + [parts[parts.size - 1] + more]

  decreases text.size

  if text.find_where(separates) is some(end) {
    prove (text + more).find_where(separates) == end
    last_part_grows(text[end + 1..], more, separates)
  }
}

spec fn ends_visibly(text: [Char]) -> Bool { text.size == 0 or not text[text.size - 1].is_space() }

proof fn adding_white_space(text: [Char], gap: [Char]) {
  require is_blank(gap)
  claim words(text + gap) == words(text)
  claim gaps(text + gap) == gaps(text)
  decreases gap.size

  last_part_grows(text, gap, char => not char.is_space())
  if gap.last() is some(last) {
    shorter = gap[..gap.size - 1]
    adding_white_space(text, shorter)
    split_at_separator(text + shorter, last, [], char => char.is_space())
  }
}

proof fn adding_a_character(text: [Char], gap: [Char], next: Char) {
  require ends_visibly(text), is_blank(gap), not next.is_space()

  spec known = words(text)
  claim gaps(text + gap + [next]) == if text.size == 0 { [] } else { gaps(text) + [gap] }
  claim if text.size == 0 or gap.size > 0 {
    words(text + gap + [next]) == known + [[next]]
  } else {
    known.size > 0
      and words(text + gap + [next]) == known[..known.size - 1] + [known[known.size - 1] + [next]]
  }

  closing_a_gap(text, gap, next)
  if text.size == 0 or gap.size > 0 {
    starting_a_word(text, gap, next)
  } else {
    extending_a_word(text, next)
  }
}

proof fn closing_a_gap(text: [Char], gap: [Char], next: Char) {
  require ends_visibly(text), is_blank(gap), not next.is_space()
  claim gaps(text + gap + [next]) == if text.size == 0 { [] } else { gaps(text) + [gap] }

  split_at_separator(text + gap, next, [], char => not char.is_space())
  last_part_grows(text, gap, char => not char.is_space())
  if text.last() is some(last) {
    prove text == text[..text.size - 1] + [last] + []
    split_at_separator(text[..text.size - 1], last, [], char => not char.is_space())
  }
}

proof fn starting_a_word(text: [Char], gap: [Char], next: Char) {
  require text.size == 0 or gap.size > 0, is_blank(gap), not next.is_space()
  claim words(text + gap + [next]) == words(text) + [[next]]

  prove words([next]) == [[next]]

  if gap.last() is some(last) {
    shorter = gap[..gap.size - 1]
    adding_white_space(text, shorter)
    split_at_separator(text + shorter, last, [next], char => char.is_space())
  }
}

proof fn extending_a_word(text: [Char], next: Char) {
  require text.size > 0, ends_visibly(text), not next.is_space()

  spec known = words(text)
  claim known.size > 0
    and words(text + [next]) == known[..known.size - 1] + [known[known.size - 1] + [next]]

  (start, last) = (text[..text.size - 1], text[text.size - 1])
  prove text == start + [last]
  last_part_grows(start, [last], char => char.is_space())
  last_part_grows(text, [next], char => char.is_space())
}
