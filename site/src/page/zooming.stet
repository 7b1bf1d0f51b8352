// The page's one Zoom. Only a var's own file can change it, so this one is kept apart from the
// controls, which can steer it but can't put another in its place.
import ../telescope/zoom { FrameTime, Steering, Zoom, is_party, one_lap, widest }
import ./address

var zoom = opening()

pub live depth = @zoom.depth
pub live has_arrived = @zoom.has_arrived()
pub live is_at_party = @has_arrived and is_party(@depth)
pub live is_looking_closer = @zoom.is_looking_closer

pub fn wants_less_motion() -> Bool { Window.matches_media("(prefers-reduced-motion: reduce)") }

// A link opens right at its party. The plain address opens on the whole world, and drifts in.
fn opening() -> Zoom {
  if address.linked_place() is some(place) {
    var there = Zoom(place.lap * one_lap)
    if place.is_looking_closer { there.steer(:look_closer) }
    return there
  }

  var drift = Zoom(if wants_less_motion() { 0 } else { widest })
  drift.steer(:aim(0, :stroll))
  drift
}

pub fn steer(steering: Steering) { @zoom.steer(steering) }

pub fn advance(ms: FrameTime) { @zoom.advance(ms) }
