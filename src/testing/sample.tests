// The campaign in sample/, for tests that need no files.
import json
import ../campaign { Campaign, Part }
import ../deck { Deck, Field }
import ../tables
import ./final_text { Exported, file_text, version_in }
import ./keys { ctrl_r }
import ./screens { Screen }

const widths_csv: Str = embed "../../sample/widths.csv"
pub const spaces_csv: Str = embed "../../sample/spaces.csv"
pub const data_csv: Str = embed "../../sample/data.csv"
const copy_json: Str = embed "../../sample/copy.json"

pub data Sample { supplied: Campaign, written: Deck }

pub fn Sample.new(spaces: Str = spaces_csv, data: Str = data_csv) -> Sample {
  Sample {
    supplied: tables.read_campaign(widths_csv, spaces, data),
    written: json.decode_saved<Deck>(copy_json),
  }
}

pub fn Sample.preferring(take self, part: Part, source: Str) -> Sample {
  @written.write(Field { part }, source)
  self
}

pub fn Sample.exported(self, space: Str, row_number: Size) -> Exported {
  version_in(file_text(@supplied, @written), space, row_number)
}

// The review, on a screen that has room for every version and every line.
pub fn Sample.review(self) -> Screen {
  var screen = Screen.of(@supplied, @written)
  screen.session.resize((240, 40))
  _ = screen.press(ctrl_r)
  screen
}
