// The state of a visit, and all the ways in which it can change.
import ../art/postures { bar_ms }
import ../history/cast { Subject }
import ../history/laps { Lap, last_lap }
import ../history/places { Place, tonight }
import ../history/streamers { Tied }
import ../telescope/zoom { FrameTime, deepest, nearest_lap, one_lap }
import ./address
import ./closer
import ./zooming

const reading_time = 2.5s

pub var beat_ms = 0
pub var is_still = zooming.wants_less_motion()
pub var tied = address.linked_place()?.tied else Tied()
pub var is_card_folded = false

pub live lap = nearest_lap(zooming.depth)
pub live is_gliding = glide.running
pub live is_following = follow.running

// An address keeps its year while the zoom travels there, so that Back or Forward still finds it if
// it's left on the way. Any other steering clears this.
var destination: Lap? = none
tested claim if zooming.has_arrived and @destination is some(destination) { destination == @lap }

live place = Place(@destination else @lap, @tied, is_looking_closer: zooming.is_looking_closer)

// Only a frame moves the zoom. Each test of the page checks this after every event.
var depth_at_last_frame = zooming.depth
tested claim zooming.depth == @depth_at_last_frame

// There's always someone to look closer at, and so a button that goes back.
tested claim not zooming.is_looking_closer or not @tied.subjects.is_empty()

// This also corrects the address that the page was opened at.
task keep_the_address {
  restart on @place

  address.replace(@place)
}

// The page is already open, so the zoom travels there as it would to any other year.
task go_to_each_address {
  loop {
    await address.next_arrival()
    linked = address.linked_place() else tonight
    set_out_for(linked.lap)
    @tied = linked.tied
    zooming.steer(if linked.is_looking_closer { :look_closer } else { :whole_street })

    // A mistyped address has to be corrected even if it changed nothing.
    address.replace(@place)
  }
}

pub fn tick(ms: FrameTime) {
  zooming.advance(ms)
  @depth_at_last_frame = zooming.depth
  closer.advance(ms)
  if not @is_still { @beat_ms = (@beat_ms + ms) % bar_ms }
}

pub fn toggle_stillness() { @is_still = not @is_still }

pub fn toggle_fold() { @is_card_folded = not @is_card_folded }

pub fn toggle_close_look() {
  if @tied.subjects.is_empty() { return }
  zooming.steer(if zooming.is_looking_closer { :whole_street } else { :look_closer })
}

// Whatever steers next takes over from the journey that's under way, and from its address. A glide
// or a follow would stop itself with this, so it's called before either begins.
fn take_over() {
  follow.stop()
  glide.stop()
  @destination = none
}

pub fn push(laps: F64) {
  take_over()
  distance = (laps * F64(one_lap)).to_int_clamped(low: -one_lap, high: one_lap)
  zooming.steer(:push(i32(distance)))
}

pub fn let_go() { zooming.steer(:let_go) }

pub fn step_in() {
  take_over()
  zooming.steer(:step_in)
}

pub fn step_out() {
  take_over()
  zooming.steer(:step_out)
}

pub fn go_to(chosen: Lap) {
  take_over()
  zooming.steer(:aim(chosen * one_lap, :brisk))
}

fn set_out_for(chosen: Lap) {
  go_to(chosen)
  @destination = chosen
}

// A second click on the year that it's on its way to isn't another step.
pub fn choose_year(chosen: Lap) {
  is_another = chosen != @place.lap
  set_out_for(chosen)
  if is_another { address.add_step(@place) }
}

pub fn stop() {
  take_over()
  zooming.steer(:coast)
}

pub fn settle() {
  take_over()
  zooming.steer(:settle)
}

pub fn toggle_glide() {
  if @is_gliding { return stop() }
  take_over()
  glide()
}

pub fn begin_following() {
  take_over()
  follow()
}

// Drifts all the way to the picnic, or from there all the way home.
action glide() {
  restart if running

  zooming.steer(:aim(if @lap == last_lap { 0 } else { deepest }, :stroll))
  await until zooming.has_arrived
}

// Follows the newest streamer to its beginning, and waits at each self for its line to be read.
action follow() {
  restart if running

  while has_further_to_follow() {
    zooming.steer(:aim((@lap + 1) * one_lap, :stroll))
    await until zooming.has_arrived
    if has_further_to_follow() { await pause_for_reading() }
  }
}

// The pause begins once the view has closed in, and begins again if it has to close in anew.
fn pause_for_reading() {
  loop {
    await until not closer.is_closing_in
    time_the_reading()
    await until closer.is_closing_in or not time_the_reading.running
    if not closer.is_closing_in { return }
  }
}

action time_the_reading() {
  restart if running

  await sleep(reading_time)
}

fn has_further_to_follow() -> Bool {
  @tied.subjects.last() is some(subject) and @lap < subject.beginning()
}

pub fn tie(subject: Subject) { @tied.tie(subject) }

pub fn untie(subject: Subject) {
  follow.stop()
  @tied.untie(subject)
  if @tied.subjects.is_empty() { zooming.steer(:whole_street) }
}

pub fn untie_all() {
  follow.stop()
  @tied = Tied()
  zooming.steer(:whole_street)
}
