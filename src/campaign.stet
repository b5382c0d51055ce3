// What a campaign supplies: its ad spaces and its rows of data.
import ./boxes { TextBox }
import ./wording { Row }

pub table Part | title: Str {
  headline     | "Headline"
  body         | "Body"
  small_print  | "Small print"
}

// A space may do without a headline or a body, but not without small print.
pub data Space { name: Text, headline: TextBox?, body: TextBox?, small_print: TextBox }

pub fn Space.box(self, part: Part) -> TextBox? {
  match part {
    :headline => @headline
    :body => @body
    :small_print => @small_print
  }
}

pub data Campaign { spaces: List<Space>, columns: List<Text>, rows: List<Row> }

pub fn Campaign.version_count(self) -> Size { @rows.size * @spaces.size }

// Versions are numbered row by row, as they're exported.
pub fn Campaign.first_version_of(self, row: Size) -> Size { row * @spaces.size }
pub fn Campaign.row_of(self, version: Size) -> Size { version / @spaces.size }
pub fn Campaign.space_index_of(self, version: Size) -> Size { version % @spaces.size }
pub fn Campaign.space_of(self, version: Size) -> read Space { @spaces[@space_index_of(version)] }

// It goes round from the last version to the first.
pub fn Campaign.version_after(self, version: Size, steps: Size) -> Size {
  (version + steps) % @version_count()
}

// Rows are numbered from 1 for people.
pub fn Campaign.row_title(self, row: Size) -> Text {
  "Row {row + 1}: {@rows[row].cells.filter(cell => not cell.is_empty()).join(" · ")}"
}

pub fn version_title(space_name: Str, row_title: Str) -> Text {
  // The claims on final.txt use this function, and rely on it to name both the space and the row.
  claim result == "{space_name} · {row_title}"

  "{space_name} · {row_title}"
}
