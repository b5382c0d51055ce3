// The copy deck: all that the copywriter has written.
import json { Json }
import ./campaign { Part }

// Headlines and bodies are in order of preference. Small print has no fallback, so there's nothing
// shorter that could take its place.
pub data Deck { headlines: List<Text> = [], bodies: List<Text> = [], small_print: Text = "" }
pub Deck is Json { is_saved = true }

pub fn Deck.wordings(self, part: Part) -> List<Text> {
  match part {
    :headline => @headlines
    :body => @bodies
    :small_print => [@small_print]
  }
}

// One wording's place in the deck, and so in the form.
pub data Field { part: Part, rank: Size = 0 }

pub fn Deck.fields(self) -> List<Field> {
  Part.all.flat_map(part => List.filled_by(@wordings(part).size, rank => Field { part, rank }))
}

pub fn Deck.text(self, field: Field) -> Text { @wordings(field.part)[field.rank] }

pub fn Deck.write(edit self, field: Field, take text: Text) {
  match field.part {
    :headline => @headlines[field.rank] = text
    :body => @bodies[field.rank] = text
    :small_print => @small_print = text
  }
}

// Ends each list with an empty wording, where the next fallback is typed.
pub fn Deck.add_spares(edit self) {
  if @headlines.last() != "" { @headlines.push("") }
  if @bodies.last() != "" { @bodies.push("") }
}

pub fn Deck.without_empty_wordings(self) -> Deck {
  Deck {
    ..self,
    headlines: @headlines.filter(text => not text.is_blank()),
    bodies: @bodies.filter(text => not text.is_blank()),
  }
}
