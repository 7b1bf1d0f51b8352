fn after(start: Depth, inputs: [Input]) -> Zoom {
  var zoom = Zoom(start)
  for input in inputs {
    match input {
      :steer(steering) => zoom.steer(steering)
      :frame(ms) => zoom.advance(ms)
    }
  }

  zoom
}

test "whatever is done to it, the zoom comes to rest exactly at its goal" (inputs: List<Input>) {
  var zoom = after(0, inputs)
  for _ in 0..2000 { zoom.advance(16) }
  expect zoom.has_arrived()
}

test "whatever else it interrupts, a step goes ten years from the year that's shown" (
  start: Depth,
  inputs: List<Input>,
  interrupted: Steering,
  frames: List<FrameTime>,
) {
  // The last three don't take over the steering.
  if interrupted is :step_in | :step_out | :let_go | :look_closer | :whole_street { return }
  for (step, laps) in [(Steering.step_in, 1), (Steering.step_out, -1)] {
    var zoom = after(start, inputs)
    is_next_door =
      interrupted is :aim(goal, :brisk) and (nearest_lap(goal) - nearest_lap(zoom.depth)).abs() <= 1
    if is_next_door { return }
    zoom.steer(interrupted)
    for ms in frames { zoom.advance(ms) }
    zoom.steer(step)
    expect (zoom.goal - zoom.depth) * laps >= 0

    // From far enough out to see the whole world, the first step in is to tonight.
    shown = if zoom.depth < -one_lap / 2 { -1 } else { nearest_lap(zoom.depth) }
    expect zoom.goal == ((shown + laps) * one_lap).clamp(widest, deepest)
  }
}

test "a push ends a long journey about where it has got to" (
  start: Depth,
  goal: Depth,
  pace: Pace,
  frames: List<FrameTime>,
  distance: i16,
) {
  var zoom = after(start, [:steer(:aim(goal, pace))])
  for ms in frames { zoom.advance(ms) }
  if (goal - zoom.depth).abs() <= one_lap { return }
  zoom.steer(:push(distance))
  expect (zoom.goal - zoom.depth) * distance >= 0
  expect (zoom.goal - zoom.depth).abs() < one_lap / 3
}

type Stroke = i32 where -one_lap / 2 <= it <= one_lap / 2

// A tremor here is up to 13 pixels of a drag, either way.
test "however a hand trembles, the zoom goes as far as the hand went" (
  stroke: Stroke,
  tremors: [(FrameTime, i16); 12],
) {
  var zoom = after(4 * one_lap, [:steer(:push(stroke))])
  for (ms, distance) in tremors {
    zoom.advance(ms)
    zoom.steer(:push(distance))
  }

  expect zoom.goal == 4 * one_lap + stroke + tremors.sum(((_, distance)) => Int(distance))
}

test "a notch of the wheel turns a spin round at once" {
  zoom = after(4 * one_lap, [:steer(:push(one_lap)), :frame(100), :steer(:push(-58_000))])
  expect zoom.goal == zoom.depth - 58_000
}

test "steps go to whole laps, add up, and stop at the ends" {
  var zoom = Zoom(1_400_000)
  zoom.steer(:step_in)
  zoom.steer(:step_in)
  expect zoom.goal == 3_000_000
  zoom.steer(:step_out)
  expect zoom.goal == 2_000_000
  for _ in 0..20 { zoom.steer(:step_out) }
  expect zoom.goal == widest
  zoom.steer(:step_in)
  expect zoom.goal == 0
  for _ in 0..20 { zoom.steer(:step_in) }
  expect zoom.goal == 8_000_000
}

test "a step adds to a choice of the year next door" {
  expect after(0, [:steer(:aim(one_lap, :brisk)), :frame(100), :steer(:step_in)]).goal
    == 2 * one_lap
}

test "a push against a long journey takes over from where the zoom is" {
  var zoom = Zoom(2_000_000)
  zoom.travel_to(deepest, :brisk)
  zoom.push(-100)
  expect zoom.goal == 1_999_900
}

test "a lap starts and ends gently" {
  var zoom = Zoom(0)
  zoom.steer(:step_in)
  steps = strides(edit zoom)
  expect steps[0] < 1000 and steps[steps.size - 1] < 1000
  expect steps.all(step => step > 0)
}

// How far each frame of 16 ms inputs it, until it has arrived.
fn strides(edit zoom: Zoom) -> List<Int> {
  var moved = List<Int>()
  while not zoom.has_arrived() {
    before = zoom.depth
    zoom.advance(16)
    moved.push(zoom.depth - before)
  }

  moved
}

// How long it goes on inward, and slows in every frame.
fn slowing_ms(moved: [Int]) -> Int {
  var frames = 0, before = top_speed * 16
  while frames < moved.size and 0 < moved[frames] < before {
    before = moved[frames]
    frames += 1
  }

  frames * 16
}

test "choosing 2007 just before getting there at full speed runs a little past, and comes back" {
  var zoom = after(0, [:steer(:aim(deepest, :brisk))])
  while 2 * one_lap - zoom.depth > one_lap / 50 { zoom.advance(16) }
  zoom.steer(:aim(2 * one_lap, :brisk))
  moved = strides(edit zoom)
  expect slowing_ms(moved) >= 200
  expect moved.sum(stride => max(stride, 0)) < one_lap / 8
  expect zoom.depth == 2 * one_lap
}

test "choosing 2027 on the way to 1947 goes on inward while it slows, and then returns" {
  var zoom = after(0, [:steer(:aim(deepest, :brisk))])
  for _ in 0..2000 / 16 { zoom.advance(16) }
  zoom.steer(:aim(0, :brisk))
  expect slowing_ms(strides(edit zoom)) >= 200
  expect zoom.depth == 0
}

const closer = Input.steer(:look_closer)
const let_go = Input.steer(:let_go)

fn pushed(thousandths: i32) -> Input { :steer(:push(thousandths * 1000)) }

fn waiting(tenths: Int) -> List<Input> { List.filled(tenths, Input.frame(100)) }

test "during a close look, the zoom comes to rest on a party once it's let go" (
  start: Depth,
  inputs: List<Input>,
) {
  zoom = after(start, [closer] + inputs + [let_go] + waiting(400))
  expect zoom.has_arrived()
  expect not zoom.is_looking_closer or (zoom.depth >= 0 and zoom.depth % one_lap == 0)
}

test "until a close look, letting go changes nothing that the zoom does" (
  start: Depth,
  inputs: List<Input>,
) {
  plain = inputs.filter(input => input != closer and input != let_go)
  (one, other) = (after(start, plain), after(start, plain.flat_map(input => [input, let_go])))
  expect (one.depth, one.goal, one.speed) == (other.depth, other.goal, other.speed)
}

test "a gesture settles on a party within a twentieth of a lap, or else carries on to the next" {
  (thousandths, party) = each(
    (0, 4),
    (25, 4),
    (50, 4),
    (51, 5),
    (500, 5),
    (949, 5),
    (1000, 5),
    (-50, 4),
    (-51, 3),
    (-111, 3),
    (-990, 3),
  )

  // It makes no difference whether the zoom has caught up with the hand.
  held = waiting(each(0, 2, 50))
  zoom = after(4 * one_lap, [closer, pushed(i32(thousandths))] + held + [let_go])
  expect zoom.goal == party * one_lap and zoom.is_looking_closer
}

test "a drag goes on the way that it was last going, which a slip of the finger doesn't change" {
  (pixels_back, party) = each((1, 5), (15, 5), (25, 4), (100, 4))
  back = List.filled(pixels_back, Input.steer(:push(-2500)))
  zoom = after(4 * one_lap, [closer, pushed(600)] + waiting(50) + back + [let_go])
  expect zoom.goal == party * one_lap
}

test "slow notches of the wheel go to the next party, and not one party each" {
  notch = [pushed(111)] + waiting(3) + [let_go] + waiting(1)
  expect after(one_lap, [closer] + notch + notch + notch).goal == 2 * one_lap
}

test "a push against the way that it's carrying on takes it back" {
  zoom = after(one_lap, [closer, pushed(111), let_go] + waiting(6) + [pushed(-25), let_go])
  expect zoom.depth > 1_200_000 and zoom.goal == one_lap
}

test "zooming out more than a twentieth of a lap beyond tonight ends the close look" {
  for (input, goal) in [(pushed(-51), -51_000), (Input.steer(:step_out), widest)] {
    zoom = after(0, [closer, input, let_go])
    expect zoom.goal == goal and not zoom.is_looking_closer
  }

  zoom = after(0, [closer, pushed(-50), let_go])
  expect zoom.goal == 0 and zoom.is_looking_closer
}

test "looking closer from rest settles on the year that's shown" {
  (start, party) = each((1_400_000, 1), (1_600_000, 2), (widest, 0), (3 * one_lap, 3))
  zoom = after(start, [closer])
  expect zoom.goal == party * one_lap and zoom.is_looking_closer
}

test "during a close look, a stop settles on the year that's shown" {
  (waited, party) = each((15, 0), (20, 1))
  glide = [Input.steer(:aim(deepest, :stroll))] + waiting(waited)
  expect after(0, glide + [closer]).goal == deepest
  expect after(0, glide + [closer, Input.steer(:coast)]).goal == party * one_lap
}

test "looking closer while it drifts to a stop settles on the party that's nearest that stop" {
  drifting = after(0, [Input.steer(:aim(deepest, :stroll))] + waiting(16) + [Input.steer(:coast)])
  expect drifting.depth < one_lap / 2 < drifting.goal < one_lap
  var zoom = copy drifting
  zoom.steer(:look_closer)
  expect zoom.goal == one_lap
}
