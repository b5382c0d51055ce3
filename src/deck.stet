// The copy deck: all that the copywriter has written.
import json { Json }
import ./campaign { Part }

// Headlines and bodies are in order of preference. Small print has no fallback, so there's nothing
// shorter that could take its place.
pub data Deck { headlines: List<Text> = [], bodies: List<Text> = [], small_print: Text = "" }
pub Deck is Json { is_saved = true }

pub fn Deck.wordings(self, part: Part) -> List<Text> {
  match part {
    :headline => @headlines
    :body => @bodies
    :small_print => [@small_print]
  }
}
