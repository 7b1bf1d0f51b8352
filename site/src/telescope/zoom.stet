// How far in the telescope is zoomed. The controls can only choose where it's heading, and only
// the passing of time moves it, so the zoom is one unbroken movement whatever they do.
import ../history/laps { Lap, last_lap }

// Depths are whole numbers, so that going back to a lap arrives at exactly the same place.
pub const one_lap = 1_000_000

// From this far before tonight, the whole world is in view.
pub const widest = -700_000
pub const deepest = last_lap * one_lap

pub type Depth = Int where widest <= it <= deepest

// Speeds are in units of depth a millisecond.
const top_speed = 800
const creeping_speed = 12
const acceleration = 3
const braking_ms = 320

pub table Pace | speed: Int {
  stroll       | 300
  brisk        | top_speed
}

// A hidden tab gets no frames, so a longer gap than this has to count as a short one.
pub const longest_frame_ms = 100
pub type FrameTime = Int where 0 <= it <= longest_frame_ms

pub type Zoom {
  pub readonly depth: Depth,
  pub readonly goal: Depth,
  speed: Int = 0,
  pace: Pace = :brisk,
}
  claim @speed.abs() <= top_speed

pub fn Zoom.new(depth: Depth) -> Zoom { Zoom { depth, goal: depth } }

pub fn Zoom.has_arrived(self) -> Bool { @depth == @goal and @speed == 0 }

pub fn nearest_lap(depth: Depth) -> Lap {
  claim (result * one_lap - max(depth, 0)).abs() <= one_lap / 2

  (max(depth, 0) + one_lap / 2) / one_lap
}

// A goal that's past either end stands for that end.
pub fn Zoom.aim(edit self, goal: Int, pace: Pace = :brisk) {
  claim @depth == old @depth and @speed == old @speed
  claim if widest <= goal <= deepest { @goal == goal }

  @goal = goal.clamp(widest, deepest)
  @pace = pace
}

// Moves the goal, as a wheel or a finger does. A push against the movement turns it round at once,
// and a wild spin can't send it more than a lap ahead.
pub fn Zoom.push(edit self, distance: Int) {
  claim @depth == old @depth and @speed == old @speed

  is_reversal = (distance > 0 and @goal < @depth) or (distance < 0 and @goal > @depth)
  start = if is_reversal { @depth } else { @goal }
  @aim((start + distance).clamp(@depth - one_lap, @depth + one_lap))
}

// Heads for the first whole lap beyond the goal, so that two quick presses go two laps.
pub fn Zoom.step_in(edit self) {
  claim @depth == old @depth and @speed == old @speed

  @aim((@goal.floor_div(one_lap) + 1) * one_lap)
}

pub fn Zoom.step_out(edit self) {
  claim @depth == old @depth and @speed == old @speed

  @aim((@goal - 1).floor_div(one_lap) * one_lap)
}

pub fn Zoom.coast(edit self) {
  claim @depth == old @depth and @speed == old @speed

  @aim(@depth + @speed * braking_ms, pace: @pace)
}

pub fn Zoom.advance(edit self, ms: FrameTime) {
  // It never jumps: no frame covers a tenth of a lap, and no lap takes less than a second.
  claim (@depth - old @depth).abs() < one_lap / 10
  claim (@depth - old @depth).abs() * 1000 <= one_lap * ms
  claim @goal == old @goal

  // From rest, it sets off toward the goal, or else is there and stays there.
  claim if old @speed == 0 and ms > 0 {
    @depth == @goal or (@goal - @depth).abs() < (@goal - old @depth).abs()
  }

  gap = @goal - @depth
  cruising = min(gap.abs() / braking_ms + creeping_speed, @pace.speed)
  wanted = if gap < 0 { -cruising } else { cruising }
  @speed += (wanted - @speed).clamp(-acceleration * ms, acceleration * ms)

  step = @speed * ms
  if min(step, 0) <= gap <= max(step, 0) {
    @depth = @goal
    @speed = 0
  } else {
    @depth = (@depth + step).clamp(widest, deepest)
  }
}
