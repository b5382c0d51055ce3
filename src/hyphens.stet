// Lets a word that's too wide for its box break after its hyphens.
import unicode
import ./fonts { Width }
import ./letters { Letter, tie }

fn is_accent(letter: Letter) -> Bool {
  unicode.category(letter.char()) is :nonspacing_mark | :spacing_mark
}

// Whether a hyphen comes just before `at`, with a letter on each side of it.
fn follows_hyphen(text: [Letter], at: Size) -> Bool {
  require at < text.size

  at > 0
    and text[at - 1] == :fixed('-')
    and unicode.is_letter(text[at].char())
    and text[..at - 1].last_where(letter => not is_accent(letter)) is some(before)
    and unicode.is_letter(before.char())
}

// A fixed space is one inside a price.
fn holds_word(letter: Letter) -> Bool { letter is :priced(_) | :fixed(' ') or letter.char() == tie }

// The word is too wide by itself, and nothing in it or beside it holds it together.
fn may_break(text: [Letter], widths: [Width], room: Int, start: Size, end: Size) -> Bool {
  require start <= end <= text.size, text.size == widths.size

  widths[start..end].sum(width => Int(width)) > room
    and not text[max(start - 1, 0)..min(end + 1, text.size)].any(holds_word)
}

// All that's between two spaces of any kind, so a word includes its punctuation.
spec fn is_word(text: [Letter], start: Int, end: Int) -> Bool {
  0 <= start <= end <= text.size
    and (start == 0 or text[start - 1].is_white())
    and (end == text.size or text[end].is_white())
    and every at in start..end { not text[at].is_white() }
}

// Each word that ends before `limit` is marked at all of its hyphens if it may break, or else at
// none.
spec fn marks_words(
  marked: [Letter],
  text: [Letter],
  widths: [Width],
  room: Int,
  limit: Int,
) -> Bool {
  marked.size == text.size and text.size == widths.size and every start in 0..limit {
    every end in start..limit {
      if is_word(text, start, end) {
        every at in start..end {
          marked[at]
            == if may_break(text, widths, room, start, end) and follows_hyphen(text, at) {
              Letter.after_hyphen(text[at].char())
            } else {
              text[at]
            }
        }
      }
    }
  }
}

spec fn marks_only_hyphens(marked: [Letter], text: [Letter]) -> Bool {
  marked.size == text.size and every at, letter in text {
    marked[at] == letter
      or (letter is :fixed(char)
        and not letter.is_white()
        and marked[at] == :after_hyphen(char)
        and text.get(at - 1) is some(:fixed('-')))
  }
}

// Marks each letter with which an overlong word may carry on, on the next line.
pub fn allow_breaks(text: [Letter], widths: [Width], room: Int) -> List<Letter> {
  require text.size == widths.size
  claim marks_words(result, text, widths, room, text.size + 1)
  claim marks_only_hyphens(result, text)

  var marked = copy text[..], start: Size = 0
  if not text.has(:fixed('-')) { return marked }

  while start < text.size {
    invariant start == 0
      or start == text.size + 1
      or (start <= text.size and text[start - 1].is_white())
    invariant marks_only_hyphens(marked, text) and marks_words(marked, text, widths, room, start)
    invariant every at in start..text.size { marked[at] == text[at] }

    end = start + (text[start..].find_where(Letter.is_white) else text.size - start)
    prove every first in 0..=end {
      every last in start..=end {
        if is_word(text, first, last) { first == start and last == end }
      }
    }

    if may_break(text, widths, room, start, end) { mark_word(edit marked, text, start, end) }
    start = end + 1
  }

  marked
}

fn mark_word(edit marked: [Letter], text: [Letter], start: Size, end: Size) {
  require start <= end <= text.size, marked.size == text.size
  claim every at, letter in marked {
    letter
      == if start <= at < end and follows_hyphen(text, at) {
        Letter.after_hyphen(text[at].char())
      } else {
        (old marked)[at]
      }
  }

  for at in start..end {
    if follows_hyphen(text, at) { marked[at] = :after_hyphen(text[at].char()) }
  }
}
