// The page's one Gaze. Each frame turns it toward whatever is wanted then.
import ../telescope/close_up { CloseUp }
import ../telescope/gaze { Gaze }
import ../telescope/zoom { FrameTime }
import ./zooming

var gaze = Gaze()

// layout.stet works this out for the card's subject and party, since it depends on where the card
// is. A new framing of the same self, as when the window is resized, shows at the next frame.
var prepared: CloseUp? = none

pub live framing = @gaze.framing()
pub live is_whole_street = @gaze.is_steady() and @gaze.goal() is none

live wanted = if zooming.is_looking_closer and zooming.is_at_party { @prepared } else { none }

pub live is_closing_in = @wanted is not none and (@gaze.goal() != @wanted or not @gaze.is_steady())

pub fn prepare(close_up: CloseUp?) { @prepared = close_up }

pub fn advance(ms: FrameTime) { @gaze.advance(@wanted, ms) }
