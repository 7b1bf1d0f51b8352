// Puts together all the pieces of one lap. They depend on nothing but the lap, so a year is the
// same whenever you return to it.
import ../history/laps { Lap, last_lap }
import ./ground
import ./piece { Piece }
import ./sky

// The parts of a lap that never move, which are worth working out only once.
pub data Scenery { ground: List<Piece>, standing: List<Piece> }

pub fn all_scenery() -> List<Scenery> {
  var all = List<Scenery>()
  (meadow, stars) = (ground.meadow(), sky.stars())
  for lap in 0..=last_lap {
    all.push(Scenery { ground: [meadow, ground.street(lap)], standing: [stars] })
  }

  all
}
