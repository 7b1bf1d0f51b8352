// The state of a visit, and all the ways in which it can change.
import ../art/postures { bar_ms }
import ../history/cast { Subject }
import ../history/laps { Lap }
import ../history/streamers { Tied }
import ../telescope/zoom { FrameTime, Zoom, nearest_lap, one_lap, widest }

var zoom = opening()
pub var beat_ms = 0
pub var tied = Tied()

pub live depth = @zoom.depth
pub live lap = nearest_lap(@zoom.depth)

// The page opens on the whole world, and drifts in to tonight's party.
fn opening() -> Zoom {
  var drift = Zoom(widest)
  drift.aim(0, pace: :stroll)
  drift
}

pub fn tick(ms: FrameTime) {
  @zoom.advance(ms)
  @beat_ms = (@beat_ms + ms) % bar_ms
}

pub fn push(laps: F64) {
  @zoom.push((laps * F64(one_lap)).to_int_clamped(low: -one_lap, high: one_lap))
}

pub fn step_in() { @zoom.step_in() }
pub fn step_out() { @zoom.step_out() }
pub fn go_to(chosen: Lap) { @zoom.aim(chosen * one_lap) }

pub fn untie_all() { @tied = Tied() }
pub fn tie(subject: Subject) { @tied.tie(subject) }
