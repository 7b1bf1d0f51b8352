// The balcony, the telescope and the back of your head. The eye passes within inches of these, so
// they're drawn in more detail than the rest. Their origin is the spot where you stand.
import math { pi, tau }
import ../history/cast { Person, Subject }
import ../history/growth { Age }
import ../telescope/optics { Point }
import ./colors { cream, dark_timber, mix, shaded, timber }
import ./houses
import ./looks { look_of }
import ./piece { Piece, Stance }
import ./sketch { Sketch, scatter }

// The balcony has to be just as near as the house, or the two would drift apart in the zoom.
fn on_balcony(subject: Subject, take sketch: Sketch, knot: Point) -> Piece {
  house = houses.stance(:home)
  placed = Piece(subject, sketch, Stance { ..house, at: house.place(spot) }, knot: knot)
  row = house.at.y + (if subject == :person(:you) { 2.0 } else { 1.0 })
  Piece { ..placed, nearness: piece.ground_nearness(house.at), row }
}

// Where you stand, from the door of your house.
pub const spot = Point(126, -176)

pub fn deck() -> Sketch {
  var sketch = Sketch {}
  sketch.line(dark_timber, 6, [(-58, 60), (20, 6)])
  for post in 0..9 {
    x = -62 + F64(post) * 15
    sketch.line("#f3d3b0", 2.5, [(x, -8), (x, -40)])
  }

  sketch.line(cream, 4, [(-62, -40), (58, -40)])
  sketch.polygon(timber, [(-62, -9), (61, -9), (54, 5), (-76, 5)])
  sketch.box(dark_timber, -76, 5, 130, 7)
  sketch
}

const head_center = Point(0, -114)

pub fn you(age: Age) -> Piece {
  var sketch = Sketch {}
  if growth.is_baby(age) {
    sketch = dangling_baby()
  } else {
    // The eyepiece never moves, so a crate makes up for whatever height you lack.
    size = F64(growth.height(age)) / 100
    crate = 94 * (1 - size)
    if crate > 0 { add_crate(edit sketch, crate) }
    sketch.add(your_back(), at: Point(0, -crate), scale: size)
  }

  head_size = 0.55 + F64(growth.height(age)) * 0.0045
  sketch.add(back_of_your_head(age), at: head_center, scale: head_size)
  on_balcony(:person(:you), sketch, head_center + Point(0, 30))
}

fn add_crate(edit sketch: Sketch, height: F64) {
  sketch.box("#b97c4e", -20, -height, 40, height)
  sketch.line(timber, 3, [(-19, -1), (-19, -height), (19, -1), (19, -height), (-19, -height)])
}

fn your_back() -> Sketch {
  var sketch = Sketch {}
  sweater = Person.you.color
  for x in [-9.0, 9.0] {
    sketch.line("#44488f", 13, [(x, -44), (x, -8)])
    sketch.oval(colors.red, x, -3, 8, 4.5)
  }

  sketch.line(shaded(sweater, share: 0.12), 10, [(-17, -84), (-31, -66), (-19, -52)])
  sketch.line(shaded(sweater, share: 0.12), 10, [(17, -84), (33, -70), (38, -84)])
  sketch.disc(look_of(:you).skin, 39, -90, 5)
  sketch.polygon(sweater, [(-19, -42), (-21, -86), (-9, -93), (9, -93), (21, -86), (19, -42)])
  for y in [-74.0, -62.0] { sketch.box(cream, -20, y, 40, 4) }
  sketch.polygon("#3a1f7820", [(-19, -42), (-21, -86), (-9, -93), (-5, -42)])
  sketch
}

fn dangling_baby() -> Sketch {
  var sketch = Sketch {}
  for side in [-1.0, 1.0] {
    sketch.line(look_of(:you).skin, 7, [(side * 6, -74), (side * 10, -66), (side * 8, -59)])
    sketch.line(look_of(:you).skin, 6, [(side * 9, -93), (side * 21, -97)])
    sketch.disc(colors.red, side * 8, -57, 4.5)
  }

  sketch.oval(Person.you.color, 0, -85, 13, 16)
  sketch.box(cream, -12, -83, 24, 3)
  sketch
}

const crown = Point(2, -10)

fn back_of_your_head(age: Age) -> Sketch {
  var sketch = Sketch {}
  (skin, hair) = (look_of(:you).skin, look_of(:you).hair_at(age))
  sketch.oval(cream, 0, 25, 15, 7)
  sketch.oval(shaded(skin, share: 0.1), 0, 21, 11, 7.5)

  // At forty, you've just seen Sam waving.
  ears = if age == 40 { "#ff5f8a" } else { skin }
  for side in [-1.0, 1.0] {
    sketch.oval(ears, side * 25, 3, 6, 8)
    sketch.oval(mix(skin, "#ff5a5a", 0.4), side * 25, 3, 3.6, 5.4)
  }

  if growth.is_baby(age) {
    sketch.disc(skin, 0, 0, 23.5)
    sketch.oval(mix(skin, hair, 0.3), 0, -4.5, 20.5, 19)
    sketch.line(hair, 2, [(0, -15), (-3, -22), (-2, -28), (3, -31), (7, -28), (5, -25)])
    return sketch
  }

  sketch.polygon(hair, [(-9, -22), (-4, -30), (-2, -26), (6, -33), (5, -26), (14, -28), (11, -21)])
  add_hair(edit sketch, hair, if age == 20 { 15.0 } else { -3.5 })
  if age >= 50 {
    add_thin_patch(edit sketch, mix(skin, hair, 0.3), F64(age - 30) / 4)
  }

  sketch
}

fn add_thin_patch(edit sketch: Sketch, color: Str, radius: F64) {
  sketch.polygon_through(color, List.filled_by(26, i => {
    crown + Point(0, radius * (0.55 + F64(i % 2) * scatter(i) * 0.7)).turned(F64(i) * tau / 26)
  }))
}

// The locks fan out from the crown. `length` is how far they hang below the skull.
fn add_hair(edit sketch: Sketch, color: Str, length: F64) {
  tips = List.filled_by(26, i => {
    outward = Point(0, -1).turned(F64(i) * tau / 26)
    hang = max(outward.y, 0.0) * (length + F64(i % 2) * 2.5)
    outward * 25.0 + Point(0, hang)
  })

  sketch.polygon_through(color, tips)
  for i, tip in tips {
    shade = 0.13 - (F64(i) * pi / 13).sin() * 0.11 + scatter(i) * 0.1
    sketch.polygon_through(shaded(color, share: shade), [
      Point(2, -10),
      tip,
      tips[(i + 1) % tips.size],
    ])
  }
}

// A parent, seen from behind, who is holding you up to the eyepiece.
pub fn lifter(person: Person, age: Age) -> Piece {
  var sketch = Sketch {}
  look = look_of(person)
  for x in [-49.0, -35.0] {
    sketch.line(look.skin, 7, [(x, -24), (x, -5)])
    sketch.oval(colors.ink, x, -2, 6, 3.5)
  }

  sketch.line(look.skin, 7, [(-32, -72), (-8, -68), (12, -84)])
  sketch.line(look.skin, 7, [(-36, -74), (-24, -78), (-14, -88)])
  sketch.polygon(person.color, [
    (-66, -20), (-52, -56), (-56, -78), (-28, -78), (-32, -56), (-18, -20),
  ])
  sketch.polygon(cream, [(-51, -61), (-33, -51), (-33, -61), (-51, -51)])
  sketch.disc(look.skin, -39, -94, 16)
  sketch.disc(look.hair_at(age), -43, -96, 16.5)
  sketch.disc(mix(look.hair_at(age), timber, 0.2), -49, -108, 9)
  on_balcony(:person(person), sketch, Point(-42, -66))
}

pub fn telescope(age: Age) -> Piece {
  var sketch = Sketch {}
  for foot in [24.0, 40.0, 53.0] { sketch.line(timber, 3, [(39, -124), (foot, -5)]) }
  sketch.add(tube(sections_at(age)), at: head_center + Point(11, -5), angle: -0.42)
  on_balcony(:thing(:telescope), sketch, Point(39, -130))
}

// It gains a cocoa tin, then a lens, and then Sam rebuilds it twice.
table sections_at(age: Age) -> Int {
  0..=19  => 2
  20..=29 => 3
  30..=49 => 4
  else    => 6
}

// Each section is wider than the one before, and the first two are the spyglass from the picnic.
pub fn tube(sections: Int) -> Sketch {
  var sketch = Sketch {}
  for section in 0..sections {
    (x, half) = (section_start(section), 3.5 + F64(section) * 1.7)
    length = section_start(section + 1) - x
    sketch.box("#f5b942", x, -half, length, half * 2)
    sketch.box("#c47f2c", x, half * 0.35, length, half * 0.65)
    sketch.box("#fff0b8", x, -half * 0.7, length, half * 0.3)
    sketch.box(dark_timber, x + length - 1.5, -half - 0.6, 1.5, half * 2 + 1.2)
  }

  sketch.oval("#bff3ff", section_start(sections) + 0.5, 0, 2, 1.5 + F64(sections) * 1.7)
  sketch
}

fn section_start(section: Int) -> F64 { F64(min(section * 17, 16 + section * 9)) }
