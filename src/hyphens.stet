// Lets a word that's too wide for its box break after its hyphens.
import unicode
import ./fonts { Width }
import ./letters { Letter, tie }

fn is_accent(letter: Letter) -> Bool {
  unicode.category(letter.char()) is :nonspacing_mark | :spacing_mark
}

// Whether a hyphen comes just before `at`, with a letter on each side of it.
fn follows_hyphen(text: [Letter], at: Size) -> Bool {
  require at < text.size

  at > 0
    and text[at - 1].char() == '-'
    and unicode.is_letter(text[at].char())
    and text[..at - 1].last_where(letter => not is_accent(letter)) is some(before)
    and unicode.is_letter(before.char())
}

// A fixed space is one inside a price.
fn holds_word(letter: Letter) -> Bool { letter is :priced(_) | :fixed(' ') or letter.char() == tie }

// The word is too wide by itself, and nothing in it or beside it holds it together.
fn may_break(text: [Letter], widths: [Width], room: Int, start: Size, end: Size) -> Bool {
  require start <= end <= text.size, text.size == widths.size

  widths[start..end].sum(width => Int(width)) > room
    and not text[max(start - 1, 0)..min(end + 1, text.size)].any(holds_word)
}

// Marks each letter with which such a word may carry on, on the next line.
pub fn allow_breaks(text: [Letter], widths: [Width], room: Int) -> List<Letter> {
  require text.size == widths.size
  claim result.size == text.size
  claim every at, letter in text {
    result[at] == letter
      or (result[at] == :after_hyphen(letter.char()) and follows_hyphen(text, at))
  }

  var marked = copy text[..], start: Size = 0
  if not text.has(:fixed('-')) { return marked }

  while start < text.size {
    end = start + (text[start..].find_where(Letter.is_white) else text.size - start)
    if may_break(text, widths, room, start, end) {
      for at in start..end {
        if follows_hyphen(text, at) { marked[at] = :after_hyphen(text[at].char()) }
      }
    }

    start = end + 1
  }

  marked
}
