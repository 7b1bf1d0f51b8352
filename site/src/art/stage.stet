// Puts together all the pieces of one lap. They depend on nothing but the lap, so a year is the
// same whenever you return to it.
import ../history/cast { Subject, present_at }
import ../history/laps { Lap, last_lap }
import ./balcony
import ./ground
import ./houses
import ./piece { Piece }
import ./sky
import ./trees

// The parts of a lap that never move, which are worth working out only once.
pub data Scenery { ground: List<Piece>, standing: List<Piece> }

pub fn all_scenery() -> List<Scenery> {
  var all = List<Scenery>()
  (meadow, stars) = (ground.meadow(), sky.stars())
  for lap in 0..=last_lap {
    standing = [stars] + present_at(lap).filter_map(subject => fixture(subject, lap))
    all.push(Scenery { ground: [meadow, ground.street(lap)], standing })
  }

  all
}

fn fixture(subject: Subject, lap: Lap) -> Piece? {
  age = subject.age(lap)
  match subject {
    :building(building) => houses.house(building, age)
    :thing(:tree) => trees.great_tree(age)
    :thing(:kite) => trees.kite(Subject.thing(:tree).age(lap))
    :thing(:orchard) => trees.orchard(age)
    :thing(:telescope) if age > 0 => balcony.telescope(age)
    :person(:you) => balcony.you(age)
    else => none
  }
}
