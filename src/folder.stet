// The files in a campaign's folder.
import io
import json
import ./campaign { Campaign }
import ./deck { Deck }
import ./handoff { Totals }
import ./tables

const deck_file = "copy.json"
const final_file = "final.txt"

pub data Failure { message: Text }

pub fn load_campaign(folder: Path) -> Campaign {
  tables.read_campaign(
    io.read_text("{folder}/{tables.widths_file}"),
    io.read_text("{folder}/{tables.spaces_file}"),
    io.read_text("{folder}/{tables.data_file}"),
  ) catch e {
    match e {
      io.Error(error) => fail Failure { message: error.unquoted() }
      tables.Invalid(invalid) => fail Failure { message: invalid.message }
    }
  }
}

// A damaged file is refused, since the next save would erase whatever it holds.
pub fn load_deck(folder: Path) -> Deck {
  saved = io.read("{folder}/{deck_file}") catch e {
    if e.reason is :missing { return Deck {} }
    fail Failure { message: e.unquoted() }
  }

  json.decode_saved<Deck>(saved) catch e { fail Failure { message: "{deck_file} is damaged: {e}" } }
}

pub fn deck_json(written: Deck) -> Text { json.pretty(json.encode(written)) + "\n" }

pub fn save_deck(folder: Path, written: Deck) {
  claim if succeeds { io.save returned _ }

  io.save("{folder}/{deck_file}", deck_json(written)) catch e {
    fail Failure { message: "your copy isn't saved: {e.unquoted()}" }
  }
}

// Two forms on one folder would save over each other's copy.
pub fn lock(folder: Path) -> io.Lock {
  io.lock("{folder}/", 0s) catch e {
    if e.reason is :busy {
      fail Failure { message: "this campaign is open in another form" }
    }

    fail Failure { message: e.unquoted() }
  }
}

pub fn export(folder: Path, supplied: Campaign, written: Deck) -> Totals {
  // An export that stopped early is never called a success.
  claim if succeeds { handoff.write returned _ and io.save_with returned _ }

  var totals = Totals {}
  io.save_with("{folder}/{final_file}", add => {
    totals = handoff.write(supplied, written, text => add(text))
  }) catch e {
    fail Failure { message: "can't export: {e.unquoted()}" }
  }

  totals
}

pub fn export_notice(totals: Totals) -> Text { "Wrote {final_file}: {totals.summary()}" }
