// How far in the telescope is zoomed. The controls can only choose where it's heading, and only
// the passing of time moves it, so the zoom is one unbroken movement whatever they do.
import ../history/laps { Lap, last_lap }

// Depths are whole numbers, so that going back to a lap arrives at exactly the same place.
pub const one_lap = 1_000_000

// From this far before tonight, the whole world is in view.
pub const widest = -700_000
pub const deepest = last_lap * one_lap

pub type Depth = Int where widest <= it <= deepest

// Speeds are in units of depth a millisecond.
const top_speed = 800
const creeping_speed = 12
const acceleration = 3
const braking_ms = 320

// If it reaches its goal any faster than this, it runs past and comes back.
const crawling_speed = 20

// A push of less than this, which is 20 pixels of a drag, may be just an unsteady hand.
const tremor = one_lap / 20

// During a close look, a gesture that ends this near a party settles on it.
const near_enough = one_lap / 20

pub table Pace | speed: Int {
  stroll       | 300
  brisk        | top_speed
}

// A hidden tab gets no frames, so a longer gap than this has to count as a short one.
pub const longest_frame_ms = 100
pub type FrameTime = Int where 0 <= it <= longest_frame_ms

// What last set the goal. Steps add up, and so do pushes, but each takes over from anything else.
// `carried` is a gesture's carrying on to a party, and has where it would otherwise have stopped.
type Helm = journey | steps | pushes | carried(Depth)

// How far inward a gesture has gone lately, so that a tremor doesn't count as turning round.
type Drift = Int where -tremor <= it <= tremor

// `is_held` is true until a scroll, pinch or drag is over.
pub type Zoom {
  pub readonly depth: Depth,
  pub readonly goal: Depth,
  speed: Int = 0,
  pace: Pace = :brisk,
  helm: Helm = :journey,
  pub readonly is_looking_closer: Bool = false,
  is_held: Bool = false,
  drift: Drift = 0,
}
  claim @speed.abs() <= top_speed
  claim can_stop(@speed, deepest - @depth) and can_stop(-@speed, @depth - widest)
  claim every method except [advance] { @depth == old @depth and @speed == old @speed }

  // During a close look it can only rest on a party, unless a hand is holding it somewhere else.
  claim not @is_looking_closer or @is_held or (@goal >= 0 and @goal % one_lap == 0)

// Whether hard braking gets from this speed down to a crawl within this distance.
spec fn can_stop(speed: Int, distance: Int) -> Bool {
  speed <= crawling_speed or speed * speed <= 2 * acceleration * distance
}

pub fn Zoom.new(depth: Depth) -> Zoom { Zoom { depth, goal: depth } }

pub fn Zoom.has_arrived(self) -> Bool {
  claim result == (still_to_do(self) == 0)

  @depth == @goal and @speed == 0
}

pub fn nearest_lap(depth: Depth) -> Lap {
  claim (result * one_lap - max(depth, 0)).abs() <= one_lap / 2

  (max(depth, 0) + one_lap / 2) / one_lap
}

pub fn is_party(depth: Depth) -> Bool { depth == nearest_lap(depth) * one_lap }

// Sets the goal for a hand, which may hold the zoom between two parties even in a close look.
fn Zoom.hold_toward(edit self, goal: Depth) {
  @goal = goal
  @pace = :brisk
  @helm = :pushes
  @is_held = true
}

// Sets the goal for any other steering, which takes the zoom out of a hand that's holding it.
fn Zoom.release_toward(edit self, goal: Depth, pace: Pace = :brisk, helm: Helm = :journey) {
  proved require is_party(goal) or not @is_looking_closer
  claim @goal == goal

  @goal = goal
  @pace = pace
  @helm = helm
  @is_held = false
}

fn Zoom.travel_to(edit self, goal: Depth, pace: Pace) {
  // A journey to anywhere but a party ends a close look.
  if not is_party(goal) { @is_looking_closer = false }

  // Choosing the year next door is a step like any other.
  is_step = pace == :brisk and (nearest_lap(goal) - nearest_lap(@depth)).abs() <= 1
  @release_toward(goal, pace: pace, helm: if is_step { :steps } else { :journey })
}

// Moves the goal, as a wheel or a finger does.
fn Zoom.push(edit self, distance: Int) {
  // A tremor just adds to the gesture that's under way, and never turns it round.
  is_tremor = @helm == :pushes and distance.abs() < tremor
  start = if is_tremor { @goal } else { @start_of_push(distance) }
  drift = if is_tremor { @drift } else { (@goal - @depth).sign() }
  @drift = (drift + distance).clamp(-tremor, tremor)

  // A wild spin can't send it more than a lap ahead.
  goal = (start + distance).clamp(@depth - one_lap, @depth + one_lap)
  @hold_toward(goal.clamp(widest, deepest))

  // Zooming out beyond tonight ends a close look, unless it's near enough to settle back.
  if distance < 0 and @goal < -near_enough { @is_looking_closer = false }
}

// A push adds to where the zoom is heading, but one against the movement turns it round at once.
fn Zoom.start_of_push(self, distance: Int) -> Depth {
  heading = @heading_for_push()
  is_reversal = (distance > 0 and heading < @depth) or (distance < 0 and heading > @depth)
  if is_reversal { @depth } else { heading }
}

fn Zoom.heading_for_push(self) -> Depth {
  heading = match @helm {
    :pushes => return @goal

    // Slow notches of a wheel add up to one scroll, and not to a lap each.
    :carried(end) => end.clamp(min(@depth, @goal), max(@depth, @goal))
    :journey | :steps => @goal
  }

  // A push ends a long journey about where it has got to.
  if (heading - @depth).abs() > one_lap { @coasting_end() } else { heading }
}

// In a close look, a gesture that's over settles on a party that's near, or carries on to the next.
fn Zoom.let_go(edit self) {
  if not @is_held or not @is_looking_closer {
    @is_held = false
    return
  }

  (end, nearest) = (@goal, nearest_lap(@goal) * one_lap)
  onward = if @drift > 0 { end.ceil_div(one_lap) } else { end.floor_div(one_lap) }
  party = if (end - nearest).abs() <= near_enough { nearest } else { max(onward, 0) * one_lap }
  @release_toward(party, helm: :carried(end))
}

// A journey to a party goes on as it was, and a gesture is left until it's over.
fn Zoom.look_closer(edit self) {
  if not @is_held and not is_party(@goal) {
    @release_toward(nearest_lap(@goal) * one_lap, pace: @pace)
  }

  @is_looking_closer = true
}

// Counts from the nearest lap, or from where the last step is heading, so that two quick presses go
// two laps.
fn Zoom.step(edit self, laps: Int) {
  start = if @helm == :steps { @goal } else { @depth }
  lap = (start + one_lap / 2).floor_div(one_lap) + laps

  // A step out beyond tonight ends a close look.
  if lap < 0 { @is_looking_closer = false }
  @release_toward((lap * one_lap).clamp(widest, deepest), helm: :steps)
}

fn Zoom.coasting_end(self) -> Depth { (@depth + @speed * braking_ms).clamp(widest, deepest) }

fn Zoom.coast(edit self) {
  if @is_looking_closer { @settle() } else { @release_toward(@coasting_end(), pace: @pace) }
}

fn Zoom.settle(edit self) { @release_toward(nearest_lap(@depth) * one_lap, pace: @pace) }

// All that a control can do to the zoom.
pub type Steering =
  | aim(goal: Depth, pace: Pace)
  | push(distance: i32)
  | step_in
  | step_out
  | coast
  | settle
  | let_go
  | look_closer
  | whole_street

pub fn Zoom.steer(edit self, steering: Steering) {
  claim if steering is :aim(goal, _) { @goal == goal }

  // A first step goes ten years from the year that's shown, wherever the zoom was heading.
  claim if steering is :step_in and old @helm != :steps and @depth >= 0 {
    @goal == min(nearest_lap(@depth) + 1, last_lap) * one_lap
  }

  claim if steering is :step_out and old @helm != :steps {
    @goal <= @depth and nearest_lap(@goal) == max(nearest_lap(@depth) - 1, 0)
  }

  // A first push, or a firm one, never leaves it heading the other way.
  claim if steering is :push(distance) and (old @helm != :pushes or Int(distance).abs() >= tremor) {
    (distance <= 0 or @goal >= @depth) and (distance >= 0 or @goal <= @depth)
  }

  // A zoom that's moving settles on the party that's shown, and one that's at rest stays there.
  claim if steering is :settle {
    if old @has_arrived() { @has_arrived() } else { @goal == nearest_lap(@depth) * one_lap }
  }

  // A close look begins when it's asked for, and only then. It lasts until the whole street is
  // asked for, or the zoom is sent over a twentieth of a lap beyond tonight.
  claim match steering {
    :look_closer => @is_looking_closer
    :whole_street => not @is_looking_closer
    :aim(goal, _) => @is_looking_closer == (old @is_looking_closer and is_party(goal))
    :push(distance) =>
      @is_looking_closer == (old @is_looking_closer and (distance >= 0 or @goal * 20 >= -one_lap))
    :step_in | :step_out => @is_looking_closer == (old @is_looking_closer and @goal >= 0)
    :coast | :settle | :let_go => @is_looking_closer == old @is_looking_closer
  }

  // Neither asking for it nor ending it stops a journey, and without it, letting go does nothing.
  claim if steering is :whole_street
      or (steering is :look_closer and is_party(old @goal))
      or (steering is :let_go and not @is_looking_closer) {
    @goal == old @goal and @pace == old @pace and @helm == old @helm
  }

  // Looking closer from rest settles on the year that's shown, and so does a stop while looking.
  claim if (steering is :look_closer and old @has_arrived() and not @is_held)
      or (steering is :coast and @is_looking_closer) {
    @goal == nearest_lap(@depth) * one_lap
  }

  // Only a push takes hold of it. Letting go settles on a party within a twentieth of a lap of
  // where it would have stopped, or else on the next one the way that it was going.
  claim not @is_held or steering is :push(_) or (old @is_held and steering is not :let_go)
  claim if steering is :let_go
      and old @is_held
      and @is_looking_closer
      and old @goal * 20 >= -one_lap {
    if any lap: Lap { (lap * one_lap - old @goal).abs() * 20 <= one_lap } {
      (@goal - old @goal).abs() * 20 <= one_lap
    } else {
      (@goal - old @goal).abs() < one_lap and (@goal > old @goal) == (old @drift > 0)
    }
  }

  match steering {
    :aim(goal, pace) => @travel_to(goal, pace)
    :push(distance) => @push(distance)
    :step_in => @step(1)
    :step_out => @step(-1)
    :coast => @coast()
    :settle => if not @has_arrived() { @settle() }
    :let_go => @let_go()
    :look_closer => @look_closer()
    :whole_street => @is_looking_closer = false
  }
}

// A bound on the frames that are left. It has to lose any speed that's taking it the wrong way or
// past the goal, and then close the gap.
spec fn still_to_do(zoom: Zoom) -> Int {
  claim result >= 0
  claim (result == 0) == (zoom.depth == zoom.goal and zoom.speed == 0)

  gap = zoom.goal - zoom.depth
  approach = if gap < 0 { -zoom.speed } else { zoom.speed }
  is_on_course = gap != 0 and approach >= 0 and can_stop(approach, gap.abs())
  wrong_speed = if is_on_course { 0 } else { zoom.speed.abs() }
  wrong_speed * one_lap + gap.abs()
}

// A frame that brakes hard, or keeps to its cruising speed, leaves room to stop.
proof fn keeps_room_to_stop(before: Int, after: Int, distance: Int, ms: FrameTime) {
  require distance >= 0 and before <= top_speed and after <= top_speed

  spec cruising = distance / braking_ms + creeping_speed
  claim if after <= cruising
      or (can_stop(before, distance) and after == before - acceleration * ms) {
    can_stop(after, distance - after * ms) and (after <= crawling_speed or after * ms < distance)
  }
}

pub fn Zoom.advance(edit self, ms: FrameTime) {
  // It never jumps: no frame covers a tenth of a lap, and no lap takes less than a second.
  claim (@depth - old @depth).abs() < one_lap / 10
  claim (@depth - old @depth).abs() * 1000 <= one_lap * ms
  claim @goal == old @goal
  claim @is_looking_closer == old @is_looking_closer and @is_held == old @is_held

  // It never stops dead or turns on the spot. Its speed changes no faster than from full to nothing
  // in a quarter of a second, apart from the crawl that it drops as it arrives.
  claim (@speed - old @speed).abs() * 250 <= top_speed * ms
    or (@has_arrived() and (old @speed.abs() - top_speed / 40) * 250 <= top_speed * ms)

  // That speed is the one that's seen, so nothing above a crawl is cut short, even at either end.
  claim @depth - old @depth == @speed * ms
    or (@speed.abs() * 40 <= top_speed and (@depth - old @depth).abs() * 40 <= top_speed * ms)

  // From rest, it sets off toward the goal, or else is there and stays there.
  claim if old @speed == 0 and ms > 0 {
    @depth == @goal or (@goal - @depth).abs() < (@goal - old @depth).abs()
  }

  // However the frames are timed, it comes to rest exactly at the goal, and stays at rest.
  claim if ms > 0 { @has_arrived() or still_to_do(self) < still_to_do(old self) }
  claim if old @has_arrived() { @has_arrived() }

  gap = @goal - @depth
  cruising = min(gap.abs() / braking_ms + creeping_speed, @pace.speed)
  wanted = if gap < 0 { -cruising } else { cruising }
  @speed += (wanted - @speed).clamp(-acceleration * ms, acceleration * ms)
  proof if gap < 0 {
    keeps_room_to_stop(-old @speed, -@speed, -gap, ms)
  } else {
    keeps_room_to_stop(old @speed, @speed, gap, ms)
  }

  step = @speed * ms
  if @speed.abs() <= crawling_speed and min(step, 0) <= gap <= max(step, 0) {
    @depth = @goal
    @speed = 0
  } else {
    @depth = (@depth + step).clamp(widest, deepest)
  }
}

type Input = steer(Steering) | frame(FrameTime)

fn Input.ms(self) -> Int {
  if self is :frame(ms) { ms } else { 0 }
}

spec fn played(start: Zoom, inputs: [Input]) -> Zoom {
  last = inputs.last() else return start
  var zoom = played(start, inputs[..inputs.size - 1])
  match last {
    :steer(steering) => zoom.steer(steering)
    :frame(ms) => zoom.advance(ms)
  }

  zoom
}

// A fifth of a second after full speed, it's still going the same way, whatever has been pressed
// and however the frames were timed.
pub proof fn never_stops_or_turns_sharply(start: Zoom, inputs: [Input]) {
  require start.speed.abs() == top_speed and inputs.sum(input => input.ms()) <= 200

  spec speed = played(start, inputs).speed
  claim (speed - start.speed).abs() * 250 <= top_speed * inputs.sum(input => input.ms())
  claim if start.speed > 0 { speed > 0 } else { speed < 0 }

  if inputs.size > 0 {
    never_stops_or_turns_sharply(start, inputs[..inputs.size - 1])
  }
}
