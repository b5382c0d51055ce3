// The box that holds one text in an ad, and whether a draft fits it.
part box_rules, proofs/boxes

import ./best_breaks { Job }
import ./campaign { Part }
import ./drafts { Draft }
import ./fonts { Font }
import ./hyphens
import ./lengths { Length }
import ./letters { Letter }
import ./wording { Mistake }
import ./wrap { Line, Measured }

pub data TextBox { font: Frozen<Font>, type_size: Length, width: Length, max_lines: Size }

// The box's width in the font's units.
pub fn TextBox.room(self) -> Int { @width.units * 1000 / @type_size.units }

pub fn TextBox.measure(self, part: Part, text: [Letter]) -> Measured {
  claim fails == text.any(letter => @font.width(letter.char()) is none)
  claim if succeeds { @has_widths(result) }

  // The text reads the same, and neither small print nor a price cell gains a place to break.
  claim if succeeds {
    result.text.size == text.size and every at, letter in text {
      result.text[at] == letter
        or (part is not :small_print
          and letter is :fixed(char)
          and result.text[at] == :after_hyphen(char))
    }
  }

  claim if succeeds and part is not :small_print {
    result.text == hyphens.allow_breaks(text, result.widths, @room())
  }

  widths = @font.measure(text)
  if part is :small_print { return Measured { text, widths } }
  Measured { text: hyphens.allow_breaks(text, widths, @room()), widths }
}

// How one draft fares in one box. Filling lines from the top settles that, so the best breaks are
// only looked for once a draft is chosen.
pub type Trial = empty | fits(Measured) | overflows(Measured, List<Line>) | mistaken(Mistake)

pub fn TextBox.try_draft(self, part: Part, draft: Draft) -> Trial {
  claim (result is :empty) == (draft is :empty)
  claim (result is :fits(_) | :overflows(..))
    == (draft is :ready(text) and every letter in text { @font.width(letter.char()) is not none })
  claim if result is :fits(_) | :overflows(..) {
    draft is :ready(text)
      and @measure(part, text) returns measured
      and @is_verdict(result, measured, wrap.wrap(measured.text, measured.widths, @room()))
  }

  // A wording that fits has best breaks.
  claim if result is :fits(measured) { @job(part, measured).best_lines() is not none }

  // A wording is too long only if no allowed breaks make it fit.
  claim if result is :overflows(..) and draft is :ready(text) {
    @measure(part, text) returns measured
      and every other: List<Line> { not @job(part, measured).allows(other) }
  }

  match draft {
    :empty => :empty
    :mistaken(mistake) => :mistaken(mistake)
    :ready(text) => {
      measured = @measure(part, text) catch e { return :mistaken(:no_width(e.char)) }
      room = @room()
      lines = wrap.wrap(measured.text, measured.widths, room)
      fits = lines.size <= @max_lines and lines.all(line => line.width <= room)
      prove every other: List<Line> {
        if @job(part, measured).allows(other) { fits }
      } by {
        wrap.no_wrapping_is_better(measured.text, measured.widths, room, other)
      }

      if fits { :fits(measured) } else { :overflows(measured, lines) }
    }
  }
}

fn TextBox.job(self, part: Part, measured: Measured) -> Job {
  Job { part, text: measured.text, widths: measured.widths, room: @room(), max_lines: @max_lines }
}

// The final lines of a text whose trial found that it fits.
pub fn TextBox.best_lines(self, part: Part, measured: Measured) -> List<Line> {
  claim @job(part, measured).is_best(result)

  @job(part, measured).best_lines() else panic("filling lines from the top is one way to fit")
}
