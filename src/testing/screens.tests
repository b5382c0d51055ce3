// Drives the view with no terminal.
import extra/term_ui as ui
import ../app { App }
import ../campaign { Campaign }
import ../deck { Deck }
import ../view
import ./fixtures { sofa_campaign }

pub data Screen { app: App, session: ui.Session }

pub fn Screen.of(take supplied: Campaign, take written: Deck) -> Screen {
  Screen { app: App.new(supplied, written), session: ui.Session.new((80, 24)) }
}

pub fn Screen.new(take written: Deck) -> Screen { Screen.of(sofa_campaign(), written) }

// Types the keys, and returns the text that's then on the screen.
pub fn Screen.press(edit self, keys: Str) -> Text {
  @session.send_keys(keys)
  @session.render((edit provider) => with ui.View = edit provider { view.show(edit @app) }).text()
}

pub fn has_in_order(shown: Str, texts: [Str]) -> Bool {
  first = texts.first() else return true
  shown.cut_text(first).1 is some(rest) and has_in_order(rest, texts[1..])
}
