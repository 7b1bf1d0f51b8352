// Moves the view between the whole street and the close-ups. A new move is blended over those that
// are under way, and starts with no weight, so the view goes on from where it is without a jolt.
import ./close_up { CloseUp }
import ./optics { Framing, whole_street }
import ./zoom { FrameTime }

// Drawing back is the quicker, so that it's over before the zoom gets to your ear.
const closing_in_ms = 1200
const drawing_back_ms = 700

// A goal of none is the whole street.
data Move { goal: CloseUp?, ms_left: Int }

pub type Gaze { start: CloseUp? = none, moves: List<Move> = [] }
  claim every move in @moves { move.ms_left > 0 }

pub fn Gaze.new() -> Gaze { Gaze {} }

pub fn Gaze.goal(self) -> CloseUp? {
  if @moves.last() is some(move) { move.goal } else { @start }
}

spec fn time_to_go(gaze: Gaze) -> Int { gaze.moves.last()?.ms_left else 0 }

pub fn Gaze.is_steady(self) -> Bool {
  claim result == (time_to_go(self) == 0)

  @moves.is_empty()
}

pub fn Gaze.advance(edit self, goal: CloseUp?, ms: FrameTime) {
  claim identical(@goal(), goal)

  // A move to someone else, another year or the whole street takes from half a second to two,
  // whatever it interrupts and however the frames are timed.
  spec before = old @goal()
  claim if goal?.subject == before?.subject and goal?.lap == before?.lap {
    time_to_go(self) == max(time_to_go(old self) - ms, 0)
  } else {
    500 <= time_to_go(self) + ms <= 2000
  }

  if not is_same_sight(goal, @goal()) {
    @moves.push(Move { goal, ms_left: duration(goal) })
  } else if @moves.is_empty() {
    @start = goal
  } else {
    @moves[@moves.size - 1].goal = goal
  }

  for edit move in @moves { move.ms_left -= ms }

  // A move that's over hides all those before it.
  over = @moves.find_last_where(move => move.ms_left <= 0) else return
  @start = @moves[over].goal
  @moves.remove_range(0, over + 1)
}

// Two close-ups of one self only differ if the window was resized, which reframes it at once.
fn is_same_sight(one: CloseUp?, other: CloseUp?) -> Bool {
  one?.subject == other?.subject and one?.lap == other?.lap
}

fn duration(goal: CloseUp?) -> Int {
  if goal is none { drawing_back_ms } else { closing_in_ms }
}

pub fn Gaze.framing(self) -> Framing {
  // Once it's steady, nothing is left of how it got there.
  claim if @is_steady() { identical(result, @goal()?.framing else whole_street) }

  var framing = @start?.framing else whole_street
  for move in @moves {
    done = 1 - F64(move.ms_left) / F64(duration(move.goal))
    framing = between(framing, move.goal?.framing else whole_street, done * done * (3 - 2 * done))
  }

  framing
}

// This is van Wijk and Nuij's path, along which the picture seems to move at one speed. It draws
// back on its way between two things that are far apart.
fn between(from: Framing, to: Framing, share: F64) -> Framing {
  gap = (to.aim - from.aim).length().powi(2) + (1 / to.power - 1 / from.power).powi(2)
  length = 2 * ((gap * from.power * to.power).sqrt() / 2).asinh()
  if length == 0 { return to }
  early = from.power * (((1 - share) * length).sinh() / length.sinh())
  late = to.power * ((share * length).sinh() / length.sinh())
  Framing { power: early + late, aim: from.aim.toward(to.aim, late / (early + late)) }
}
