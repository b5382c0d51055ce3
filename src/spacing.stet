// Tidies the white space in a wording or a cell, and leaves its words alone.
part proofs/spacing

import ./letters

pub spec fn words(text: [Char]) -> List<List<Char>> {
  text.split_where(char => char.is_space()).filter(word => word.size > 0)
}

// The white space between each visible character and the next. It's empty inside a word.
pub spec fn gaps(text: [Char]) -> List<List<Char>> {
  runs = text.split_where(char => not char.is_space())
  if runs.size < 2 { [] } else { runs[1..runs.size - 1] }
}

pub spec fn is_blank(text: [Char]) -> Bool {
  every char in text { char.is_space() }
}

pub spec fn is_trimmed(text: [Char]) -> Bool {
  text.size == 0 or not (text[0].is_space() or text[text.size - 1].is_space())
}

pub spec fn tidied_gap(gap: [Char], line_end: Char) -> List<Char> {
  if gap.has('\n') { return [line_end] }
  if gap.all(char => char is '\u{a0}' | '\u{2007}' | '\u{202f}') { gap } else { [' '] }
}

// The words are the same, and each gap is tidied in its place.
pub spec fn is_tidied(before: [Char], after: [Char], line_end: Char) -> Bool {
  words(after) == words(before)
    and gaps(after) == gaps(before).map(gap => tidied_gap(gap, line_end))
    and is_trimmed(after)
}

// The three no-break spaces can be inside a word.
fn is_no_break(char: Char) -> Bool { char is '\u{a0}' | '\u{2007}' | '\u{202f}' }

fn add_gap(edit text: List<Char>, gap: [Char], line_end: Char) {
  claim text == old text + tidied_gap(gap, line_end)

  if gap.all(is_no_break) {
    text.extend(gap)
  } else {
    text.push(if gap.has('\n') { line_end } else { ' ' })
  }
}

// `line_end` takes the place of each gap that has a newline.
fn tidied(text: [Char], line_end: Char) -> List<Char> {
  require line_end is '\n' | ' '
  claim is_tidied(text, result, line_end)
  claim result.is_empty() == is_blank(text)

  var kept = List<Char>(), done: Size = 0
  kept.reserve(text.size)
  for at, char in text {
    // White space waits in `done..at` until a visible character shows that it's a gap.
    invariant done <= at and is_blank(text[done..at])
    invariant (done == 0) == kept.is_empty() and is_trimmed(kept)
    invariant words(kept) == words(text[..done])
    invariant gaps(kept) == gaps(text[..done]).map(gap => tidied_gap(gap, line_end))

    if char.is_space() { continue }

    gap = text[done..at]
    prove text[..at + 1] == text[..done] + gap + [char]
    proof adding_a_character(text[..done], gap, char)
    proof adding_a_character(kept, if done > 0 { tidied_gap(gap, line_end) } else { [] }, char)
    if done > 0 { add_gap(edit kept, gap, line_end) }
    kept.push(char)
    done = at + 1
  }

  proof adding_white_space(text[..done], text[done..])
  kept
}

// Drops empty lines, and spaces that don't separate two words.
pub fn tidy(source: Str) -> List<Char> {
  claim is_tidied(source.chars.remaining(), result, '\n')
  claim result.is_empty() == is_blank(source.chars.remaining())

  tidied(source.char_list(), '\n')
}

// Returns the same words on one line, with one space between each two.
pub fn single_spaced(text: Str) -> Text {
  claim is_tidied(text.chars.remaining(), result.chars.remaining(), ' ')

  letters.text_from(tidied(text.char_list(), ' '))
}
