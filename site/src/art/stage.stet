// Puts together all the pieces of one lap. They depend on nothing but the lap and the beat of the
// music, so a year is the same whenever you return to it.
import ../history/cast { Subject, Thing, present_at }
import ../history/laps { Lap, last_lap }
import ../telescope/optics { Point }
import ./balcony
import ./furniture
import ./ground
import ./houses
import ./parts { part_of }
import ./people
import ./picnic
import ./piece { Piece }
import ./sky
import ./trees

// The parts of a lap that never move, which are worth working out only once. `posed` stands in for
// the parts that do move, while they're too far off for that to show.
pub data Scenery { ground: List<Piece>, standing: List<Piece>, posed: List<Piece> }

type Role = ground | standing | moving

table role_of(subject: Subject) -> Role {
  :thing(:meadow) or :thing(:street) => :ground
  :person(:you)                      => :standing
  :person(_) or :thing(:fiddle) or :thing(:cake) or :thing(:bunting) => :moving
  :thing(:moon) or :thing(:ferry) or :thing(:fireworks) => :moving
  _                                  => :standing
}

pub fn is_ground(subject: Subject) -> Bool { role_of(subject) == :ground }

pub fn all_scenery() -> List<Scenery> {
  var all = List<Scenery>()
  for lap in 0..=last_lap {
    all.push(Scenery {
      ground: pieces(:ground, lap, 0),
      standing: [sky.stars(lap == 0)] + pieces(:standing, lap, 0),
      posed: movers(lap, 0),
    })
  }

  all
}

// The pieces that move with the music. `bars` is how far through the bar it is.
pub fn movers(lap: Lap, bars: F64) -> List<Piece> {
  pieces(:moving, lap, bars) + sky.fireflies(bars)
}

pub fn Scenery.find(self, subject: Subject, lap: Lap, bars: F64) -> Piece {
  built = if is_ground(subject) { @ground } else { @standing }
  built.first_where(piece => piece.subject == subject) else piece_of(subject, lap, bars)
}

// The places on its stage that a subject's knot passes through in a bar.
pub fn knot_sway(subject: Subject, lap: Lap) -> List<Point> {
  moments = if role_of(subject) == :moving { 12 } else { 1 }
  List.filled_by(moments, i => {
    drawing = piece_of(subject, lap, F64(i) / F64(moments))
    drawing.stance.place(drawing.knot)
  })
}

// The same for the edges of the subject itself, whose hands and feet move faster than any knot.
pub fn body_sway(subject: Subject, lap: Lap) -> List<Point> {
  moments = if role_of(subject) == :moving { 36 } else { 1 }
  var points = List<Point>()
  for i in 0..moments {
    points.append(piece_of(subject, lap, F64(i) / F64(moments)).extremes())
  }

  points
}

fn pieces(role: Role, lap: Lap, bars: F64) -> List<Piece> {
  present_at(lap)
    .filter(subject => role_of(subject) == role)
    .map(subject => piece_of(subject, lap, bars))
}

pub fn piece_of(subject: Subject, lap: Lap, bars: F64) -> Piece {
  require subject.is_at(lap)

  match subject {
    :person(person) => people.person(person, lap, bars)
    :building(building) => houses.house(building, subject.age(lap))
    :thing(thing) => piece_of_thing(thing, lap, bars)
  }
}

fn piece_of_thing(thing: Thing, lap: Lap, bars: F64) -> Piece {
  (age, is_picnic) = (Subject.thing(thing).age(lap), lap == last_lap)
  match thing {
    :telescope => if is_picnic { picnic.spyglass() } else { balcony.telescope(age) }
    :bunting => if is_picnic { picnic.blanket() } else { furniture.bunting(age, bars) }
    :teapot => if is_picnic {
      picnic.teapot()
    } else {
      furniture.teapot_on_table(part_of(:ida, lap) is some(:at(_, _, _, :pour_and_wave)))
    }
    :moon => if is_picnic { picnic.lantern(bars) } else { sky.moon(age) }
    :meadow => ground.meadow(age)
    :street => ground.street(age)
    :tree => trees.great_tree(age)
    :kite => trees.kite(Subject.thing(:tree).age(lap))
    :orchard => trees.orchard(age)
    :tortoise => furniture.tortoise(age)
    :trestle => furniture.trestle(age)
    :cake => furniture.cake(age, bars)
    :bench => furniture.bench(age)
    :pond => furniture.pond(age)
    :fiddle => people.fiddle(lap, bars)
    :ferry => sky.ferry(bars)
    :fireworks => sky.fireworks(age, bars)
  }
}
