// An ad that's made from a filled deck is complete by the deck's own wordings.
part of versions

proof fn ad_is_complete(written: Deck, columns: [Text], row: Row, space: Space) {
  claim if FilledDeck.new(written, columns, row).ad(space) is some(ad) {
    is_complete(ad, written, columns, row, space)
  }

  prove if FilledDeck.new(written, columns, row) returns filled {
    every part: Part {
      filled.candidates(part) == candidates_of(written.wordings(part), columns, row)
    }
  }
}
