// An ad that's made from a filled deck is complete by the deck's own wordings.
part of versions

proof fn ad_is_complete(written: Deck, columns: [Text], row: Row, space: Space) {
  claim if FilledDeck.new(written, columns, row).ad(space) is some(ad) {
    is_complete(ad, written, columns, row, space)
  }

  // The proof is much quicker and steadier a part at a time.
  if FilledDeck.new(written, columns, row).ad(space) returns made and made is some(ad) {
    prove is_final_text(
      ad.small_print.lines, written.small_print, columns, row, space.small_print, :small_print,
    )
    prove every part: Part {
      if space.box(part) is some(box) {
        ad.placed(part) is some(placed)
          and written.wordings(part).get(placed.rank) is some(source)
          and is_text_of(placed, source, columns, row, box, part)
      }
    } by {
      cases part
    }
  }
}
