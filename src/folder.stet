// The files in a campaign's folder.
import io
import json
import ./campaign { Campaign }
import ./deck { Deck }
import ./handoff { Totals }
import ./tables

const deck_file = "copy.json"
const final_file = "final.txt"

pub data Failure { message: Text }

// The contents of the three CSV files.
pub data Sources { widths: Text, spaces: Text, data: Text }

// Returns the names of the files that differ.
pub fn Sources.changed_since(self, earlier: Sources) -> List<Text> {
  claim result.is_empty() == (self == earlier)

  var names = List<Text>()
  if @widths != earlier.widths { names.push(tables.widths_file) }
  if @spaces != earlier.spaces { names.push(tables.spaces_file) }
  if @data != earlier.data { names.push(tables.data_file) }
  names
}

// Also returns what the campaign was read from.
pub fn load_campaign(folder: Path) -> (Campaign, Sources) {
  {
    sources = Sources {
      widths: io.read_text("{folder}/{tables.widths_file}"),
      spaces: io.read_text("{folder}/{tables.spaces_file}"),
      data: io.read_text("{folder}/{tables.data_file}"),
    }

    (tables.read_campaign(sources.widths, sources.spaces, sources.data), sources)
  } catch e {
    match e {
      io.Error(error) => fail Failure { message: error.unquoted() }
      tables.Invalid(invalid) => fail Failure { message: invalid.message }
    }
  }
}

// A damaged file is refused, since the next save would erase whatever it holds.
pub fn load_deck(folder: Path) -> Deck {
  saved = io.read("{folder}/{deck_file}") catch e {
    if e.reason is :missing { return Deck {} }
    fail Failure { message: e.unquoted() }
  }

  json.decode_saved<Deck>(saved) catch e { fail Failure { message: "{deck_file} is damaged: {e}" } }
}

pub fn deck_json(written: Deck) -> Text { json.pretty(json.encode(written)) + "\n" }

pub fn save_deck(folder: Path, written: Deck) {
  claim if succeeds { io.save returned _ }

  io.save("{folder}/{deck_file}", deck_json(written)) catch e {
    fail Failure { message: "your copy isn't saved: {e.unquoted()}" }
  }
}

// Two forms on one folder would save over each other's copy.
pub fn lock(folder: Path) -> io.Lock {
  // Without the final slash, locking a folder that isn't there would make a file of that name.
  io.lock("{folder}/", 0s) catch e {
    if e.reason is :busy {
      fail Failure { message: "this campaign is open in another form" }
    }

    fail Failure { message: e.unquoted() }
  }
}

pub fn export(folder: Path, supplied: Campaign, written: Deck) -> Totals {
  // An export that stopped early is never called a success.
  claim if succeeds { handoff.write returned _ and io.save_with returned _ }

  var totals = Totals {}
  io.save_with("{folder}/{final_file}", add => {
    totals = handoff.write(supplied, written, text => add(text))
  }) catch e {
    fail Failure { message: "can't export: {e.unquoted()}" }
  }

  totals
}

pub fn export_notice(totals: Totals) -> Text { "Wrote {final_file}: {totals.summary()}" }

pub fn change_notice(changed: [Text]) -> Text {
  names = if changed is [a, b, c] { "{a}, {b} and {c}" } else { changed.join(" and ") }
  "{names} changed. Check, and press Ctrl-X again to export."
}
