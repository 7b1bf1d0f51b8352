// Draws a person from their age and their part in that night's party.
import ../history/cast { Person, Subject }
import ../history/growth { Age }
import ../history/laps { Lap, last_lap }
import ../telescope/optics { Point }
import ./balcony
import ./cakes
import ./colors { cream, dark_timber, ink, shaded, timber }
import ./looks { look_of }
import ./parts { Pose, has_luggage, part_of }
import ./piece { Piece, Stance, at_picnic, in_street }
import ./postures { Posture }
import ./sketch { Sketch }

pub fn person(who: Person, lap: Lap, bars: F64) -> Piece {
  age = Subject.person(who).age(lap)
  if who == :you { return balcony.you(age) }
  match part_of(who, lap) else panic("they aren't at this party") {
    :on_balcony => balcony.lifter(who, age)
    :in_arms_of(parent) => baby(who, bearing_of(parent, lap, bars))
    :at(_, _, _, _) => reveler(who, lap, bearing_of(who, lap, bars))
  }
}

// Where someone is, and how they hold themselves at one moment.
pub data Bearing { stance: Stance, pose: Pose, posture: Posture }

pub fn bearing_of(who: Person, lap: Lap, bars: F64) -> Bearing {
  some(:at(x, y, facing, pose)) = part_of(who, lap) else panic("they aren't in the street")
  stance = if lap == last_lap {
    at_picnic(x, y, facing: facing)
  } else {
    in_street(x, y, facing: facing)
  }

  // Only those who stand side by side are in step with each other.
  Bearing { stance, pose, posture: postures.posture(pose, bars + y * 0.137) }
}

fn reveler(who: Person, lap: Lap, bearing: Bearing) -> Piece {
  (age, posture) = (Subject.person(who).age(lap), bearing.posture)
  size = F64(growth.height(age)) / 100
  var figure = Sketch {}, sketch = Sketch {}
  figure.add(body(who, age, posture), scale: size)
  face = Point(1, neck(posture).y * size - 11)
  figure.add(looks.head(look_of(who), age, posture.mood), at: face, scale: 0.7 + size * 0.3)
  add_prop(edit figure, bearing.pose, size)

  // Ravi buys a longer ladder each time.
  ladder = if bearing.pose == :climb { F64(age) * 3.5 - 20 } else { 0.0 }
  if not posture.is_seated { sketch.shadow(24 * size) }
  if ladder > 0 { add_ladder(edit sketch, ladder + 36) }
  if has_luggage(who, lap) { sketch.add(suitcase(), at: Point(-36, 0)) }
  feet = Point(posture.shift * bearing.stance.facing.sign, -posture.hop - ladder)
  sketch.add(figure, at: feet, angle: posture.tilt)
  Piece(
    :person(who),
    sketch,
    bearing.stance,
    knot: feet + Point(0, -34 * size).turned(posture.tilt),
  )
}

fn neck(posture: Posture) -> Point {
  Point(0, if posture.is_seated { -56.0 } else { -66.0 })
}

fn body(who: Person, age: Age, posture: Posture) -> Sketch {
  var sketch = Sketch {}
  (look, top) = (look_of(who), neck(posture).y)
  (hip, dark) = (top + 35, shaded(who.color, share: 0.2))
  back_lift = if posture.is_seated { posture.kick } else { 0.0 }
  back_x = if posture.is_seated { posture.stride } else { -6 - posture.stride }
  shoe = looks.shoe_color(who, age)
  add_leg(edit sketch, look, shoe, Point(-5, hip), Point(back_x, -3 - back_lift))
  add_leg(
    edit sketch,
    look,
    shoe,
    Point(5, hip),
    Point(7 + posture.stride + posture.kick, -3 - posture.kick),
  )

  (hem, flare, waist) = if look.clothes == :dress {
    (hip + 12, 20.0, 8.0)
  } else {
    (hip + 2, 11.0, 11.0)
  }

  sketch.polygon(who.color, [
    (-flare, hem),
    (-waist, top + 19),
    (-10, top),
    (10, top),
    (waist, top + 19),
    (flare, hem),
  ])
  sketch.polygon(dark, [
    (-flare, hem),
    (-waist, top + 19),
    (-10, top),
    (-3, top + 19),
    (-flare * 0.3, hem),
  ])
  add_arm(edit sketch, dark, look.skin, Point(-9, top + 4), neck(posture) + posture.back_hand)
  add_arm(edit sketch, dark, look.skin, Point(9, top + 4), neck(posture) + posture.front_hand)
  sketch
}

fn add_leg(edit sketch: Sketch, look: looks.Look, shoe: Str, hip: Point, foot: Point) {
  if look.clothes == :dress {
    sketch.line_through(look.skin, 6, [hip, foot])
  } else {
    sketch.line_through("#44488f", 9, [hip, foot - Point(0, 2)])
  }

  sketch.oval(shoe, foot.x + 2, foot.y + 0.5, 6.5, 3.2)
}

fn add_arm(edit sketch: Sketch, sleeve: Str, skin: Str, shoulder: Point, hand: Point) {
  elbow = shoulder.toward(hand, 0.5) + Point(shoulder.x * 0.4, 5)
  sketch.line_through(sleeve, 6.5, [shoulder, elbow, hand])
  sketch.disc(skin, hand.x, hand.y, 4)
}

fn add_prop(edit sketch: Sketch, pose: Pose, size: F64) {
  match pose {
    :carry_sponge => sketch.add(cakes.tiered(3, cakes.lemon, cakes.lemon), at: Point(37, -54))
    :carry_jelly => sketch.add(cakes.jelly(), at: Point(37, -54))
    :drum => sketch.add(drum(), at: Point(17, -38) * size, scale: size)
    else => return
  }
}

fn drum() -> Sketch {
  var sketch = Sketch {}
  sketch.box(colors.red, -18, 0, 36, 24)
  sketch.line("#ffd23f", 2, [(-17, 2), (-9, 23), (0, 4), (9, 23), (17, 2)])
  sketch.oval(cream, 0, 0, 18, 5)
  sketch
}

fn suitcase() -> Sketch {
  var sketch = Sketch {}
  sketch.line(ink, 2.5, [(-5, -22), (-4, -27), (4, -27), (5, -22)])
  sketch.box("#b5673c", -16, -22, 32, 22)
  for x in [-11.0, 8.0] { sketch.box(dark_timber, x, -22, 3, 22) }
  sketch.disc(cream, 0, -11, 4)
  sketch
}

fn add_ladder(edit sketch: Sketch, height: F64) {
  for x in [-13.0, 15.0] { sketch.line(timber, 4, [(x, 0), (x, -height)]) }
  for rung in 1..=(height / 17).to_int_clamped() {
    sketch.line(timber, 3, [(-13, F64(rung) * -17), (15, F64(rung) * -17)])
  }
}

fn baby(who: Person, parent: Bearing) -> Piece {
  var bundle = Sketch {}, sketch = Sketch {}
  bundle.line(cream, 19, [(3, -45), (19, -50)])
  bundle.line(who.color, 14, [(3, -45), (17, -49)])
  bundle.add(looks.head(look_of(who), 0, :glad), at: Point(24, -58), scale: 0.68, angle: 0.4)
  sketch.add(bundle, angle: parent.posture.tilt)
  Piece {
    ..Piece(:person(who), sketch, parent.stance, knot: Point(-3, -43)),
    row: parent.stance.at.y + 0.5,
  }
}

// The fiddle is a piece of its own, since it outlives its first player.
pub fn fiddle(lap: Lap, bars: F64) -> Piece {
  player = Person.all.first_where(who => part_of(who, lap) is some(:at(_, _, _, :fiddle)))
  bearing = bearing_of(player else panic("nobody is playing the fiddle"), lap, bars)
  var sketch = Sketch {}
  sketch.oval("#c2621f", 12, -59, 9, 8)
  sketch.oval("#c2621f", 24, -62, 7, 6.5)
  sketch.line(ink, 3, [(11, -59), (44, -68)])
  hand = neck(bearing.posture) + bearing.posture.back_hand
  sketch.line_through(cream, 1.8, [hand, hand + Point(23, -33)])
  Piece {
    ..Piece(:thing(:fiddle), sketch, bearing.stance, knot: Point(38, -66)),
    row: bearing.stance.at.y + 0.5,
  }
}
