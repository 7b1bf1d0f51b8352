// The things that are put out for the party, and the tortoise who has to get past them.
import math { pi, tau }
import ../history/cast { Thing }
import ../history/growth { Age }
import ../telescope/optics { Point }
import ./cakes
import ./colors { cream, dark_timber, ink, lamplight, patch, shaded, timber }
import ./piece { Piece, Stance, in_street }
import ./sketch { Sketch }

// The bench is where the cakes collided.
pub const bench_x = -65.0

const table_stance = in_street(242, 402)

pub fn trestle(age: Age) -> Piece {
  var sketch = Sketch {}
  half = 52 + F64(age) / 3
  sketch.shadow(half)
  for x in [14 - half, half - 14] {
    sketch.line(dark_timber, 4, [(x - 9, 0), (x, -30), (x + 9, 0)])
  }

  sketch.polygon("#4fb3cc", [(-half, -30), (7 - half, -46), (half - 7, -46), (half, -30)])
  sketch.box("#2f8fa8", -half, -30, half * 2, 8)
  sketch.box(ink, -10, -43, 4, 10)
  sketch.disc(lamplight, 0, -26, 3.5)
  Piece(:thing(:trestle), sketch, table_stance, knot: Point(0, -26))
}

fn on_table(thing: Thing, item: Sketch, x: F64, knot: Point = Point(0, -5)) -> Piece {
  var sketch = Sketch {}
  sketch.add(item, at: Point(x, -37))
  Piece {
    ..Piece(:thing(thing), sketch, table_stance, knot: Point(x, -37) + knot),
    row: table_stance.at.y + 1,
  }
}

pub fn teapot_on_table(is_pouring: Bool) -> Piece {
  if not is_pouring { return on_table(:teapot, teapot(), -32) }
  var sketch = Sketch {}
  sketch.line(dark_timber, 1.5, [(14, -14), (16, -11), (16, -5)])
  sketch.add(teapot(), at: Point(-10, -8), angle: 0.5)
  for x in [16.0, 27.0] {
    sketch.polygon("#ffffff", [(x - 4.5, -6), (x + 4.5, -6), (x + 3, 1), (x - 3, 1)])
  }

  on_table(:teapot, sketch, -32, knot: Point(-12, -12))
}

pub fn teapot() -> Sketch {
  var sketch = Sketch {}
  sketch.line("#2b5fd0", 3, [(-9, -15), (-17, -16), (-17, -8), (-9, -5)])
  sketch.line("#2b5fd0", 4, [(9, -6), (15, -10), (18, -17)])
  sketch.oval("#2b5fd0", 0, -10, 12, 10)
  sketch.disc(cream, 0, -21, 2.5)
  for x in [-6.0, 0.0, 6.0] { sketch.disc(cream, x, -10, 1.7) }
  sketch
}

pub fn cake(age: Age, bars: F64) -> Piece {
  if age > 0 {
    // Clementine's first, in 2007, is the only one that stands up straight.
    (tiers, bend) = (3 + (age - 10) / 20, if age == 40 { 0.0 } else { 0.9 })
    return on_table(:cake, cakes.tiered(tiers, cakes.lemon, cakes.chocolate, bend: bend), 26)
  }

  var sketch = Sketch {}
  sketch.add(cakes.collision(bars), at: Point(0, -112))
  Piece(:thing(:cake), sketch, in_street(bench_x, 474), knot: Point(0, -94))
}

pub fn bench(age: Age) -> Piece {
  var sketch = Sketch {}
  paint = if age < 30 { "#7d9c4a" } else { Thing.bench.color }
  sketch.shadow(58)
  for x in [-48.0, 48.0] { sketch.line(ink, 4, [(x, 0), (x, -54)]) }
  for y in [-55.0, -42.0] { sketch.box(shaded(paint, share: 0.15), -55, y, 110, 9) }
  if age >= 10 { sketch.box(lamplight, -7, -53, 14, 5) }
  sketch.polygon(paint, [(-54, -29), (54, -29), (59, -17), (-59, -17)])
  Piece(:thing(:bench), sketch, in_street(bench_x, 438), knot: Point(50, -24))
}

pub fn tortoise(age: Age) -> Piece {
  var sketch = Sketch {}
  sketch.shadow(22)
  for x in [-10.0, 9.0] { sketch.line("#9db83a", 6, [(x, -7), (x + 1, -2)]) }
  sketch.line("#9db83a", 8, [(13, -8), (21, -14), (24, -14)])
  sketch.disc(ink, 23, -15, 1.2)
  sketch.polygon("#8a5a2c", [(-19, -5), (-15, -17), (-6, -23), (5, -23), (13, -17), (17, -5)])
  sketch.polygon("#d19a45", [(-9, -13), (-5, -20), (4, -20), (8, -13), (4, -7), (-5, -7)])
  if age == 80 {
    sketch.line(colors.leaf, 2, [(27, -12), (35, -17)])
    sketch.disc("#ffc400", 38, -20, 6)
  }

  stance = Stance { ..in_street(F64(age - 40) * 10.6, 520), scale: 0.65 + F64(age) / 180 }

  // The knot is on the back of his shell, so that even a star leaves his head clear.
  Piece(:thing(:tortoise), sketch, stance, knot: Point(-16, -12))
}

pub fn pond(age: Age) -> Piece {
  var sketch = Sketch {}
  for (color, radius) in [("#fbd9a8", 52.0), ("#3aa5e8", 45.0)] {
    shore = List.filled_by(9, i => Point(radius, 0).turned(F64(i) * tau / 9))
    sketch.polygon_through(color, shore.map(point => Point(point.x, point.y * 0.52)))
  }

  if age >= 30 {
    for at in [Point(8, -13), Point(-11, -11), Point(-27, -2)] {
      sketch.add(boat(), at: at, scale: 0.62)
    }
  }

  if age >= 10 { sketch.add(duck(), at: Point(22, 5)) }
  if age >= 40 {
    for at in [Point(4, 11), Point(-10, 13)] { sketch.add(duck(), at: at, scale: 0.55) }
  }

  Piece(:thing(:pond), sketch, Stance { at: Point(-436, 500), lean: -0.45 })
}

fn boat() -> Sketch {
  var sketch = Sketch {}
  sketch.polygon(colors.red, [(-14, -3), (14, -3), (9, 5), (-9, 5)])
  sketch.polygon(cream, [(-3, -5), (-3, -33), (13, -5)])
  sketch
}

fn duck() -> Sketch {
  var sketch = Sketch {}
  sketch.oval("#ffe14d", 0, 0, 9, 5.5)
  sketch.disc("#ffe14d", 6, -8, 4.5)
  sketch.polygon("#ff7a2e", [(9, -10), (15, -7), (9, -6)])
  sketch
}

// The bunting runs from pole to pole round the square, and its flags crowd closer every year.
pub fn bunting(age: Age, bars: F64) -> Piece {
  var sketch = Sketch {}
  poles = [Point(-362, 452), Point(-158, 262), Point(150, 256), Point(362, 452)]
  standing = poles[if age < 20 { 1 } else { 0 }..if age < 30 { 3 } else { 4 }]
  tops = standing.map(foot => foot + Point(foot.x * 0.08, -100 - foot.y / 6))
  for i, foot in standing { sketch.line_through(cream, 4, [foot, tops[i]]) }
  for i in 1..tops.size {
    add_flags(edit sketch, tops[i - 1], tops[i], 38 - F64(age) / 5, bars)
  }

  for top in tops {
    sketch.glow(top.x, top.y - 8, 34)
    sketch.disc("#fff3b0", top.x, top.y - 8, 10)
  }

  // It hangs behind the dancers, and in front of the houses and the tree.
  hung = Piece(:thing(:bunting), sketch, Stance { at: Point(0, 0) }, knot: Point(-60, 148))
  Piece { ..hung, nearness: piece.ground_nearness(poles[1]), row: 290 }
}

fn add_flags(edit sketch: Sketch, from: Point, to: Point, spacing: F64, bars: F64) {
  count = ((to - from).length() / spacing).to_int_clamped()
  string = List.filled_by(count + 1, i => {
    share = F64(i) / F64(count)
    from.toward(to, share) + Point(0, (share * pi).sin() * 34)
  })

  sketch.line_through(cream, 1.5, string)
  for i in 0..count {
    tip = string[i].toward(string[i + 1], 0.5) + Point((bars * tau + F64(i)).sin() * 3, 24)
    sketch.polygon_through(patch(i), [string[i], string[i + 1], tip])
  }
}
