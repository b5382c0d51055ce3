// Boxes, drafts and a small campaign, in a font whose letters are all one width.
import ../boxes { TextBox }
import ../campaign { Campaign, Space }
import ../deck { Deck }
import ../drafts { Candidate, Draft }
import ../fonts { Font }
import ../lengths { Length }
import ../wording { Row }

// At a type size of 1, every letter of ASCII is 1 wide, and so are £ and €.
pub fn box_of(width: Length, max_lines: Size, type_size: Length = 1) -> TextBox {
  var font = Font.new("Mono")
  for code in 32..127 { font.set_width(Char(u8(code)), 1000) }
  for char in "£€".chars { font.set_width(char, 1000) }
  TextBox { font: Frozen.of(font), type_size, width, max_lines }
}

pub fn draft_of(source: Str) -> Draft { Draft.of(source, [], Row { cells: [] }) }

pub fn candidate_of(source: Str) -> Candidate { Candidate { full: draft_of(source) } }

pub fn sofa_campaign() -> Campaign {
  Campaign {
    spaces: [
      Space {
        name: "Poster",
        headline: box_of(20, 2),
        body: box_of(20, 2),
        small_print: box_of(30, 2),
      },
      Space { name: "Banner", headline: box_of(14, 1), body: none, small_print: box_of(20, 1) },
    ],
    columns: ["town", "price"],
    rows: [
      Row { cells: ["Ely", "£99"] },
      Row { cells: ["Wolverhampton", "2 for £150"] },
      Row { cells: ["Ashby de la Zouch", "£1 299"] },
    ],
  }
}

// The last row's small print doesn't fit the banner.
pub fn sofa_deck() -> Deck {
  Deck {
    headlines: [`Sofas in {town}`, "Sofa sale"],
    bodies: [`Take one home for {price}`],
    small_print: `{town} only.`,
  }
}
