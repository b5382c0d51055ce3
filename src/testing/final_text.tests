// Makes the text of final.txt, and reads a version back from it.
import ../campaign { Campaign }
import ../deck { Deck }
import ../handoff

pub fn file_text(supplied: Campaign, written: Deck) -> Text {
  var text = ""
  _ = handoff.write(supplied, written, piece => text.add(piece))
  text
}

// Each text is its heading and then its lines, with a / between each two.
pub data Exported {
  headline: Text? = none,
  body: Text? = none,
  small_print: Text? = none,
  reasons: List<Text> = [],
}

pub fn version_in(file: Str, space: Str, row_number: Size) -> Exported {
  entry = file.split_text("\n\n")
      .first_where(entry => entry.starts_with("=== {space} · Row {row_number}:"))
    else panic("every version is in the file")
  Exported {
    headline: text_in(entry, "Headline"),
    body: text_in(entry, "Body"),
    small_print: text_in(entry, "Small print"),
    reasons: entry.split_text("\n!!! NOT READY. ").list()[1..].map(reason => "{reason}"),
  }
}

fn text_in(entry: Str, heading: Str) -> Text? {
  text = try entry.split_text("\n--- ").first_where(text => text.starts_with(heading))
  text.replace("\n", " / ")
}
