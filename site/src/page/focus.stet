// The page's one Zoom. Only a var's own file can change it, so this one is kept apart from the
// controls, which can steer it but can't put another in its place.
import ../telescope/zoom { FrameTime, Steering, Zoom, is_party, widest }

var zoom = opening()

pub live depth = @zoom.depth
pub live has_arrived = @zoom.has_arrived()
pub live is_at_party = @has_arrived and is_party(@depth)
pub live is_looking_closer = @zoom.is_looking_closer

pub fn wants_less_motion() -> Bool { Window.matches_media("(prefers-reduced-motion: reduce)") }

// The page opens on the whole world, and drifts in to tonight's party.
fn opening() -> Zoom {
  var drift = Zoom(if wants_less_motion() { 0 } else { widest })
  drift.steer(:aim(0, :stroll))
  drift
}

pub fn steer(steering: Steering) { @zoom.steer(steering) }

pub fn advance(ms: FrameTime) { @zoom.advance(ms) }
