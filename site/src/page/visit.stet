// The state of a visit, and all the ways in which it can change.
import ../art/postures { bar_ms }
import ../history/cast { Subject }
import ../history/laps { Lap, last_lap }
import ../history/streamers { Tied }
import ../telescope/zoom { FrameTime, Zoom, deepest, nearest_lap, one_lap, widest }

const reading_time = 2.5s

var zoom = opening()
pub var beat_ms = 0
pub var is_still = wants_less_motion()
pub var tied = Tied()

pub live depth = @zoom.depth
pub live lap = nearest_lap(@zoom.depth)

fn wants_less_motion() -> Bool { Window.matches_media("(prefers-reduced-motion: reduce)") }

// The page opens on the whole world, and drifts in to tonight's party.
fn opening() -> Zoom {
  var drift = Zoom(if wants_less_motion() { 0 } else { widest })
  drift.aim(0, pace: :stroll)
  drift
}

pub fn tick(ms: FrameTime) {
  @zoom.advance(ms)
  if not @is_still { @beat_ms = (@beat_ms + ms) % bar_ms }
}

pub fn toggle_stillness() { @is_still = not @is_still }

// Steering by hand takes over from any journey that the page is making by itself.
fn take_over() {
  follow.stop()
  glide.stop()
}

pub fn push(laps: F64) {
  take_over()
  @zoom.push((laps * F64(one_lap)).to_int_clamped(low: -one_lap, high: one_lap))
}

pub fn step_in() {
  take_over()
  @zoom.step_in()
}

pub fn step_out() {
  take_over()
  @zoom.step_out()
}

pub fn go_to(chosen: Lap) {
  take_over()
  @zoom.aim(chosen * one_lap)
}

pub fn stop() {
  take_over()
  @zoom.coast()
}

pub fn toggle_glide() {
  if glide.running { stop() } else { glide() }
}

// Drifts all the way to the picnic, or from there all the way home.
pub action glide() {
  restart if running

  follow.stop()
  @zoom.aim(if @lap == last_lap { 0 } else { deepest }, pace: :stroll)
  await until @zoom.has_arrived()
}

// Follows the newest streamer to its beginning, and waits at each self for its line to be read.
pub action follow() {
  restart if running

  glide.stop()
  while has_further_to_follow() {
    @zoom.aim((@lap + 1) * one_lap, pace: :stroll)
    await until @zoom.has_arrived()
    if has_further_to_follow() { await sleep(reading_time) }
  }
}

fn has_further_to_follow() -> Bool {
  @tied.subjects.last() is some(subject) and @lap < subject.beginning()
}

pub fn tie(subject: Subject) { @tied.tie(subject) }

pub fn untie(subject: Subject) {
  follow.stop()
  @tied.untie(subject)
}

pub fn untie_all() {
  follow.stop()
  @tied = Tied()
}
