// The round world, and the street that runs over it. These are drawn in the stage's own units, and
// each point of them follows the world's bulge.
import math { tau }
import ../history/growth { Age }
import ../telescope/optics { Point }
import ./colors
import ./piece { Piece, Stance, on_rim, world_center, world_radius }
import ./sketch { Sketch, scatter }

const whole_stage = Stance { at: Point(0, 0) }
const sides = 30
const ring_insets = [0.0, 45.0, 130.0, 250.0, 400.0, 590.0]

// How far anything on the ground can stand out past the world's edge.
pub const tallest_daisy = 40.0

pub fn meadow(age: Age) -> Piece {
  var sketch = Sketch {}
  sketch.polygon_through("#35a377", List.filled_by(sides, side => corner(0, side)))
  for ring in 0..ring_insets.size - 1 {
    for side in 0..sides {
      add_facet(edit sketch, corner(ring, side), corner(ring, side + 1), corner(ring + 1, side))
      add_facet(
        edit sketch,
        corner(ring, side + 1),
        corner(ring + 1, side + 1),
        corner(ring + 1, side),
      )
    }
  }

  for i in 0..170 {
    at = on_rim(scatter(i, salt: 1) * 360, 575 * (1 - scatter(i, salt: 2).sqrt()) + 15)
    petals = List.filled_by(4, n => at + Point(0, 3.5 + F64(n % 2) * 2).turned(F64(n) * tau / 4))
    sketch.polygon_through(colors.patch(1 + i * 2), petals)
  }

  // The tall daisies thin out as the street fills up.
  for i in 0..1100 / (10 + age) {
    degrees = scatter(i, salt: 7) * 150 - 75
    at = on_rim(degrees, 6 + scatter(i, salt: 8).powi(2) * 330)
    sketch.add(daisy(i), at: at, scale: 0.55 + at.y / 1100, angle: degrees.to_radians() * 0.6)
  }

  Piece(:thing(:meadow), sketch, whole_stage, knot: Point(410, 490))
}

fn daisy(index: Int) -> Sketch {
  var sketch = Sketch {}
  sketch.polygon("#2a9463", [(0, 0), (-10, -15), (-1, -7), (0, -28), (2, -8), (11, -18)])
  petals = List.filled_by(
    14,
    i => Point(0, -28) + Point(0, 5.5 + F64(i % 2) * 3.5).turned(F64(i) * tau / 14),
  )
  sketch.polygon_through(if index % 4 == 0 { "#ff8fc7" } else { colors.cream }, petals)
  sketch.disc("#ffc233", 0, -28, 3)
  sketch
}

fn corner(ring: Int, side: Int) -> Point {
  wobble = if 0 < ring < ring_insets.size - 1 {
    scatter(side % sides, salt: ring) * 36 - 18
  } else {
    0.0
  }

  on_rim((F64(side) + F64(ring) / 2) * 360 / F64(sides), ring_insets[ring] + wobble)
}

// The party is at the top of the world, so the grass darkens with its distance from there.
fn add_facet(edit sketch: Sketch, a: Point, b: Point, c: Point) {
  distance = ((a + b + c) / 3.0 - Point(0, 330)).length() / 1050
  darkness = (distance + scatter(sketch.shapes.size) * 0.16 - 0.08).clamp(0, 1)
  color = if darkness < 0.45 {
    colors.mix("#9be06a", "#35ab78", darkness / 0.45)
  } else {
    colors.mix("#35ab78", "#1d4f7a", (darkness - 0.45) / 0.55)
  }

  sketch.polygon_through(color, [a, b, c])
}

const rows = 44
const stones_in_a_row = 12

pub fn street(age: Age) -> Piece {
  var sketch = match age {
    0 => footprints()
    10 => track()
    20 => paved(0.8)
    else => paved(1)
  }

  if age == 20 { sketch.add(raised_stone(), at: Point(48, 494)) }
  if age >= 70 {
    for at in [Point(-310, 425), Point(-140, 505), Point(150, 400)] {
      sketch.add(daisy(0), at: at, scale: 0.7)
    }
  }

  Piece(:thing(:street), sketch, whole_stage, knot: Point(-10, 215))
}

// The one that Otto trips on.
fn raised_stone() -> Sketch {
  var sketch = Sketch {}
  sketch.polygon("#c98a6c", [(-20, 0), (20, -7), (20, 2)])
  sketch.polygon("#ffe9c4", [(-20, 0), (-19, -20), (18, -26), (20, -7)])
  sketch
}

// `across` runs from -1 at the left curb to 1 at the right. The street swells into a square.
fn street_point(row: Int, across: F64) -> Point {
  y = world_center.y - (world_radius - 4) * (F64(row) / F64(rows) * tau / 2).cos()
  swell = (-((y - 450) / 200).powi(2)).exp()
  winding = max(y - 620, 0.0) / 740
  x = (winding * tau).sin() * 90 * winding + across * (36 + 358 * swell)
  Point(x, y + x * x * (1 - winding) / 2300)
}

fn roadway(width: F64, color: Str) -> Sketch {
  var sketch = Sketch {}
  left = List.filled_by(rows + 1, row => street_point(row, -width))
  right = List.filled_by(rows + 1, row => street_point(rows - row, width))
  sketch.polygon_through(color, left + right)
  sketch
}

fn track() -> Sketch {
  var sketch = roadway(0.5, "#e2bd84")
  for i in 0..90 {
    pebble = street_point(2 + i % 24, scatter(i) * 0.9 - 0.45)
    sketch.oval("#cfa370", pebble.x, pebble.y + scatter(i, salt: 1) * 14, 5, 2.5)
  }

  sketch
}

fn paved(width: F64) -> Sketch {
  var sketch = roadway(width * 1.035, "#d98f7c")
  sketch.add(roadway(width, "#fbd9a8"))
  for row in 0..rows {
    for stone in 0..stones_in_a_row {
      if (row + stone) % 2 == 0 { continue }
      left = width * (F64(stone) * 2 / F64(stones_in_a_row) - 1)
      right = left + width * 2 / F64(stones_in_a_row)
      sketch.polygon_through(colors.mix("#f9d09f", "#f0b592", scatter(row, salt: stone)), [
        street_point(row, left), street_point(row, right),
        street_point(row + 1, right), street_point(row + 1, left),
      ])
    }
  }

  sketch
}

fn footprints() -> Sketch {
  var sketch = Sketch {}
  for step in 0..11 {
    y = 186 + F64(step) * 5 + F64(step * step) * 0.55
    for side in [-1.0, 1.0] {
      x = (y / 45).sin() * 14 + 12 + (side * 15 + F64(step % 2) * 9) * y / 300
      sketch.oval("#4a9e5c", x, y, y / 70, y / 100)
    }
  }

  sketch
}
