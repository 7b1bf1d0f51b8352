fn after(start: Depth, moves: [Move]) -> Zoom {
  var zoom = Zoom(start)
  for move in moves {
    match move {
      :steer(steering) => zoom.steer(steering)
      :frame(ms) => zoom.advance(ms)
    }
  }

  zoom
}

test "whatever is done to it, the zoom comes to rest exactly at its goal" (moves: List<Move>) {
  var zoom = after(0, moves)
  for _ in 0..2000 { zoom.advance(16) }
  expect zoom.has_arrived()
}

test "whatever else it interrupts, a step goes ten years from the year that's shown" (
  start: Depth,
  moves: List<Move>,
  interrupted: Steering,
  frames: List<FrameTime>,
) {
  if interrupted is :step_in | :step_out { return }
  for (step, laps) in [(Steering.step_in, 1), (Steering.step_out, -1)] {
    var zoom = after(start, moves)
    is_next_door =
      interrupted is :aim(goal, :brisk) and (nearest_lap(goal) - nearest_lap(zoom.depth)).abs() <= 1
    if is_next_door { return }
    zoom.steer(interrupted)
    for ms in frames { zoom.advance(ms) }
    zoom.steer(step)
    expect (zoom.goal - zoom.depth) * laps >= 0

    // From far enough out to see the whole world, the first step in is to tonight.
    shown = if zoom.depth < -one_lap / 2 { -1 } else { nearest_lap(zoom.depth) }
    expect zoom.goal == ((shown + laps) * one_lap).clamp(widest, deepest)
  }
}

test "a push ends a long journey about where it has got to" (
  start: Depth,
  goal: Depth,
  pace: Pace,
  frames: List<FrameTime>,
  distance: i16,
) {
  var zoom = after(start, [:steer(:aim(goal, pace))])
  for ms in frames { zoom.advance(ms) }
  if (goal - zoom.depth).abs() <= one_lap { return }
  zoom.steer(:push(distance))
  expect (zoom.goal - zoom.depth) * distance >= 0
  expect (zoom.goal - zoom.depth).abs() < one_lap / 3
}

type Stroke = i32 where -one_lap / 2 <= it <= one_lap / 2

// A tremor here is up to 13 pixels of a drag, either way.
test "however a hand trembles, the zoom goes as far as the hand went" (
  stroke: Stroke,
  tremors: [(FrameTime, i16); 12],
) {
  var zoom = after(4 * one_lap, [:steer(:push(stroke))])
  for (ms, distance) in tremors {
    zoom.advance(ms)
    zoom.steer(:push(distance))
  }

  expect zoom.goal == 4 * one_lap + stroke + tremors.sum(((_, distance)) => Int(distance))
}

test "a notch of the wheel turns a spin round at once" {
  zoom = after(4 * one_lap, [:steer(:push(one_lap)), :frame(100), :steer(:push(-58_000))])
  expect zoom.goal == zoom.depth - 58_000
}

test "steps go to whole laps, add up, and stop at the ends" {
  var zoom = Zoom(1_400_000)
  zoom.steer(:step_in)
  zoom.steer(:step_in)
  expect zoom.goal == 3_000_000
  zoom.steer(:step_out)
  expect zoom.goal == 2_000_000
  for _ in 0..20 { zoom.steer(:step_out) }
  expect zoom.goal == widest
  zoom.steer(:step_in)
  expect zoom.goal == 0
  for _ in 0..20 { zoom.steer(:step_in) }
  expect zoom.goal == 8_000_000
}

test "a step adds to a choice of the year next door" {
  expect after(0, [:steer(:aim(one_lap, :brisk)), :frame(100), :steer(:step_in)]).goal
    == 2 * one_lap
}

test "a push against a long journey takes over from where the zoom is" {
  var zoom = Zoom(2_000_000)
  zoom.aim(deepest)
  zoom.push(-100)
  expect zoom.goal == 1_999_900
}

test "a lap starts and ends gently" {
  var zoom = Zoom(0)
  zoom.steer(:step_in)
  steps = strides(edit zoom)
  expect steps[0] < 1000 and steps[steps.size - 1] < 1000
  expect steps.all(step => step > 0)
}

// How far each frame of 16 ms moves it, until it has arrived.
fn strides(edit zoom: Zoom) -> List<Int> {
  var moved = List<Int>()
  while not zoom.has_arrived() {
    before = zoom.depth
    zoom.advance(16)
    moved.push(zoom.depth - before)
  }

  moved
}

// How long it goes on inward, and slows in every frame.
fn slowing_ms(moved: [Int]) -> Int {
  var frames = 0, before = top_speed * 16
  while frames < moved.size and 0 < moved[frames] < before {
    before = moved[frames]
    frames += 1
  }

  frames * 16
}

test "choosing 2007 just before getting there at full speed runs a little past, and comes back" {
  var zoom = after(0, [:steer(:aim(deepest, :brisk))])
  while 2 * one_lap - zoom.depth > one_lap / 50 { zoom.advance(16) }
  zoom.steer(:aim(2 * one_lap, :brisk))
  moved = strides(edit zoom)
  expect slowing_ms(moved) >= 200
  expect moved.sum(stride => max(stride, 0)) < one_lap / 8
  expect zoom.depth == 2 * one_lap
}

test "choosing 2027 on the way to 1947 goes on inward while it slows, and then returns" {
  var zoom = after(0, [:steer(:aim(deepest, :brisk))])
  for _ in 0..2000 / 16 { zoom.advance(16) }
  zoom.steer(:aim(0, :brisk))
  expect slowing_ms(strides(edit zoom)) >= 200
  expect zoom.depth == 0
}
