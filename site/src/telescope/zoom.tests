type Move = steer(Steering) | frame(FrameTime)

test "whatever is done to it, the zoom comes to rest exactly at its goal" (moves: List<Move>) {
  var zoom = Zoom(0)
  for move in moves {
    match move {
      :steer(steering) => zoom.steer(steering)
      :frame(ms) => zoom.advance(ms)
    }
  }

  for _ in 0..2000 { zoom.advance(16) }
  expect zoom.has_arrived()
}

test "steps go to whole laps, add up, and stop at the ends" {
  var zoom = Zoom(1_400_000)
  zoom.step_in()
  zoom.step_in()
  expect zoom.goal == 3_000_000
  zoom.step_out()
  expect zoom.goal == 2_000_000
  for _ in 0..20 { zoom.step_out() }
  expect zoom.goal == widest
  zoom.step_in()
  expect zoom.goal == 0
  for _ in 0..20 { zoom.step_in() }
  expect zoom.goal == 8_000_000
}

test "a push against a long journey takes over from where the zoom is" {
  var zoom = Zoom(2_000_000)
  zoom.aim(deepest)
  zoom.push(-100)
  expect zoom.goal == 1_999_900
}

test "a lap starts and ends gently" {
  var zoom = Zoom(0), steps = List<Int>()
  zoom.step_in()
  while not zoom.has_arrived() {
    before = zoom.depth
    zoom.advance(16)
    steps.push(zoom.depth - before)
  }

  expect steps[0] < 1000 and steps[steps.size - 1] < 1000
  expect steps.all(step => step > 0)
}
