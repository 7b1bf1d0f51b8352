import ../history/cast { Subject }
import ./optics { Point, Screen }

const phone = Screen(390, 800)

// Dot is among the smallest, the tree is the largest, and the others are at either edge.
type Sight = street | dot | tree | tortoise | house

table subject_of(sight: Sight) -> Subject? {
  :street   => none
  :dot      => :person(:dot)
  :tree     => :thing(:tree)
  :tortoise => :thing(:tortoise)
  :house    => :building(:quiet_house)
}

const goals = Sight.all.map(sight => subject_of(sight).map(it => CloseUp(it, 0, phone, [])))

fn goal_of(sight: Sight) -> CloseUp? { goals[Int(sight)] }

fn resting_on(sight: Sight) -> Gaze { Gaze { start: goal_of(sight) } }

// The furthest that a corner of the picture moves in the window, in pixels.
fn stride(from: Framing, to: Framing) -> F64 {
  (before, after) = (phone.framed(from), phone.framed(to))
  var most = 0.0
  for corner in [Point(0, 0), Point(390, 0), Point(0, 800), Point(390, 800)] {
    moved = after.origin + (corner - before.origin) * (after.unit / before.unit)
    most = max(most, (moved - corner).length())
  }

  most
}

fn step(edit gaze: Gaze, sight: Sight, ms: FrameTime) -> F64 {
  before = gaze.framing()
  gaze.advance(goal_of(sight), ms)
  stride(before, gaze.framing())
}

test "each move takes from half a second to two, starts and ends gently, and arrives exactly" {
  (from, to) = (each(Sight.all), each(Sight.all))
  if from == to { return }
  var gaze = resting_on(from), strides = List<F64>()
  while strides.is_empty() or not gaze.is_steady() { strides.push(step(edit gaze, to, 10)) }
  mean = strides.sum() / F64(strides.size)
  expect 50 <= strides.size <= 200
  expect strides[0] < mean / 10 and strides[strides.size - 1] < mean / 10
  expect strides.all(pixels => 0 < pixels < mean * 2.5)
  expect gaze.framing() == (goal_of(to)?.framing else whole_street)
}

test "however it's interrupted, it goes on from where it is, and ends on the same picture" (
  frames: List<(Sight, FrameTime)>,
  last: Sight,
) {
  var gaze = Gaze()
  for (sight, ms) in frames {
    before = gaze.framing()
    gaze.advance(goal_of(sight), 0)
    expect gaze.framing() == before
    for _ in 0..ms { expect step(edit gaze, sight, 1) < 8 }
  }

  for _ in 0..20 { gaze.advance(goal_of(last), 100) }
  expect gaze.framing() == resting_on(last).framing()
}

test "turned back at full speed, it slows down before it returns" {
  var gaze = Gaze()
  for _ in 0..59 { gaze.advance(goal_of(:dot), 10) }
  (before, power) = (step(edit gaze, :dot, 10), gaze.framing().power)
  expect step(edit gaze, :street, 10).is_near(before, before / 10)
  expect gaze.framing().power > power
}

test "a new size of window reframes a close-up at once" {
  wide = CloseUp(:person(:dot), 0, Screen(800, 390), [])
  var gaze = resting_on(:dot)
  gaze.advance(wide, 16)
  expect gaze.is_steady() and gaze.framing() == wide.framing
}
