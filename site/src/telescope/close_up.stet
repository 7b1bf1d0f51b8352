// Chooses how to frame one subject at one party. That depends on nothing but the window and what
// covers it, and allows for a whole bar of the waltz, so that the view holds steady.
import ../art/stage
import ../history/cast { Subject }
import ../history/laps { Lap }
import ./bounds { Bounds }
import ./optics { Eye, Framing, Point, Screen }

pub data CloseUp { subject: Subject, lap: Lap, framing: Framing }

// How much of the window's shorter side a subject takes up, if there's room.
const share_of_window = 0.6

// This is ten pixels, and a few more for an outline or the heading's backing.
const clearance = 14.0

// `covered` has the parts of the window that the heading, the card and the controls take up.
pub fn CloseUp.new(subject: Subject, lap: Lap, screen: Screen, covered: [Bounds]) -> CloseUp {
  require subject.is_at(lap)

  sprawls = subject is :thing(:meadow | :street | :orchard | :bunting | :fireworks)
  staged = if sprawls {
    stage.knot_sway(subject, lap)
  } else {
    framed_together(subject, lap).flat_map(shown => stage.body_sway(shown, lap))
  }

  usual = Bounds.around(staged.map(point => Eye(screen, 0).project(point, 0)))
  wanted = share_of_window * min(screen.width, screen.height) / max(usual.width(), usual.height())
  choices = rooms(screen, covered).map(room => {
    fitting = min(room.width() / usual.width(), room.height() / usual.height())

    // Where even the whole street is too large for the room, it's better covered than shrunk.
    (room, if sprawls { 2.0 } else { max(min(wanted, fitting), 1.0) })
  })

  (room, power) = choices.max_by(((room, power)) => (power, room.width() * room.height()))
    else panic("there's always a room")
  aim = usual.middle() - screen.middle() - (room.middle() - screen.middle()) / power
  CloseUp { subject, lap, framing: Framing { power, aim: aim / screen.longer_side() } }
}

// The collision is one sight, so on its night each of its three is framed with the other two.
fn framed_together(subject: Subject, lap: Lap) -> List<Subject> {
  require subject.is_at(lap)

  // Nobody is left out of their own close-up, and no room is kept for someone who isn't there.
  claim result.has(subject)
  claim every shown in result { shown.is_at(lap) }

  cake = Subject.thing(:cake)
  collision: List<Subject> = [:person(:otto), :person(:mabel), cake]
  if lap == cake.beginning() and collision.has(subject) { collision } else { [subject] }
}

// The clear parts of the window, which overlap. If none of it is clear, all of it has to do.
fn rooms(screen: Screen, covered: [Bounds]) -> List<Bounds> {
  window = Bounds { left: 0, top: 0, right: screen.width, bottom: screen.height }
  var found: List<Bounds> = [window.grown(-clearance)]
  for cover in covered {
    found = found.flat_map(room => beside(room, cover.grown(clearance)))
  }

  if found.is_empty() { [window] } else { found }
}

fn beside(room: Bounds, cover: Bounds) -> List<Bounds> {
  sides = [
    Bounds { ..room, right: min(room.right, cover.left) },
    Bounds { ..room, left: max(room.left, cover.right) },
    Bounds { ..room, bottom: min(room.bottom, cover.top) },
    Bounds { ..room, top: max(room.top, cover.bottom) },
  ]

  sides.filter(side => side.width() > 0 and side.height() > 0)
}
