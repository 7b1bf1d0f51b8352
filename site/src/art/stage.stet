// Puts together all the pieces of one lap. They depend on nothing but the lap, so a year is the
// same whenever you return to it.
import ../history/cast { Subject, present_at }
import ../history/laps { Lap, last_lap }
import ./balcony
import ./ground
import ./houses
import ./people
import ./piece { Piece }
import ./sky
import ./trees

// The parts of a lap that never move, which are worth working out only once. `posed` stands in for
// the parts that do move, while they're too far off for that to show.
pub data Scenery { ground: List<Piece>, standing: List<Piece>, posed: List<Piece> }

pub fn all_scenery() -> List<Scenery> {
  var all = List<Scenery>()
  (meadow, stars) = (ground.meadow(), sky.stars())
  for lap in 0..=last_lap {
    standing = [stars] + present_at(lap).filter_map(subject => fixture(subject, lap))
    all.push(Scenery { ground: [meadow, ground.street(lap)], standing, posed: movers(lap, 0) })
  }

  all
}

fn fixture(subject: Subject, lap: Lap) -> Piece? {
  age = subject.age(lap)
  match subject {
    :building(building) => houses.house(building, age)
    :thing(:tree) => trees.great_tree(age)
    :thing(:kite) => trees.kite(Subject.thing(:tree).age(lap))
    :thing(:orchard) => trees.orchard(age)
    :thing(:telescope) if age > 0 => balcony.telescope(age)
    else => none
  }
}

// The pieces that move with the music. `bars` is how far through the bar it is.
pub fn movers(lap: Lap, bars: F64) -> List<Piece> {
  present_at(lap).filter_map(subject => mover(subject, lap, bars))
}

fn mover(subject: Subject, lap: Lap, bars: F64) -> Piece? {
  match subject {
    :person(person) => people.person(person, lap, bars)
    :thing(:fiddle) => people.fiddle(lap, bars)
    else => none
  }
}
