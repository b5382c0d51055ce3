// Drives the view with no terminal.
import extra/term_ui as ui
import ./app { App }
import ./campaign { Campaign }
import ./deck { Deck }
import ./samples { sofa_campaign }
import ./view

pub const up = "\x1b[A"
pub const down = "\x1b[B"
pub const alt_up = "\x1b[1;3A"
pub const alt_down = "\x1b[1;3B"

pub data Screen { app: App, session: ui.Session }

pub fn Screen.of(take supplied: Campaign, take written: Deck) -> Screen {
  Screen { app: App.new(supplied, written), session: ui.Session.new((80, 24)) }
}

pub fn Screen.new(take written: Deck) -> Screen { Screen.of(sofa_campaign(), written) }

// Types the keys, and returns the text that's then on the screen.
pub fn Screen.press(edit self, keys: Str) -> Text {
  @session.send_keys(keys)
  @session.render((edit provider) => with ui.View = edit provider { view.show(edit @app) }).text()
}
