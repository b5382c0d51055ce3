// The text of the file that designers receive.
import ./campaign { Campaign, Part }
import ./deck { Deck }
import ./versions { Version }

pub data Totals { ready: Size = 0, reported: Size = 0 }

pub fn Totals.summary(self) -> Text {
  "{@ready.with_noun("version", "versions")} ready, {@reported.with_commas()} not ready"
}

// Lines aren't indented or quoted, so that they can be copied as they are.
fn version_text(version: Version) -> Text {
  var text = ""
  match version {
    :ready(ad) => for part in Part.all {
      placed = ad.placed(part) else continue
      text.add("--- {versions.wording_title(part, placed.rank)}\n")
      for line in placed.lines { text.add("{line}\n") }
    }
    :reported(reasons) => for reason in reasons { text.add("!!! NOT READY. {reason}\n") }
  }

  text
}

// Passes the file to `add` a version at a time, since a large campaign's is very long.
pub fn write<E>(supplied: Campaign, written: Deck, add: fn(Str) fails E) -> Totals {
  var totals = Totals {}
  for number, row in supplied.rows {
    title = supplied.row_title(number)
    for at, version in versions.of_row(supplied, written, row) {
      add("=== {supplied.spaces[at].name} · {title}\n{version_text(version)}\n")
      if version is :ready(_) { totals.ready += 1 } else { totals.reported += 1 }
    }
  }

  add("=== {totals.summary()}\n")
  totals
}
