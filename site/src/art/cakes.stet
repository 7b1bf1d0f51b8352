// The two cakes that collided, and their descendants. Each has its plate at the origin.
import math { tau }
import ../telescope/optics { Point }
import ./colors { cream, red }
import ./sketch { Sketch, scatter }

pub const lemon = "#ffdd45"
pub const chocolate = "#6e3b2c"

pub fn tiered(tiers: Int, left: Str, right: Str, bend: F64 = 0) -> Sketch {
  var sketch = plate()
  for tier in 0..tiers {
    (x, top, half) = (bend * F64(tier * tier), -14 - F64(tier) * 12, 20 - F64(tier) * 3.5)
    sketch.box(left, x - half, top, half * 2, 12)
    sketch.box(right, x, top, half, 12)
    sketch.line("#ff9ecb", 3.5, [(x - half, top + 1), (x + half, top + 1)])
  }

  sketch.disc(red, bend * F64(tiers * (tiers - 1)), -7 - F64(tiers) * 12, 4)
  sketch
}

pub fn jelly() -> Sketch {
  var sketch = plate()
  sketch.polygon("#e8305e", [
    (-20, -2), (-15, -24), (-10, -25), (-7, -40), (7, -40), (10, -25), (15, -24), (20, -2),
  ])
  sketch.line("#ff9ab0", 3, [(-11, -7), (-8, -20)])
  sketch
}

fn plate() -> Sketch {
  var sketch = Sketch {}
  sketch.line("#ffffff", 3.5, [(-24, 0), (24, 0)])
  sketch
}

// The moment of impact, which hangs in the air for as long as anyone looks at it.
pub fn collision(bars: F64) -> Sketch {
  var sketch = Sketch {}
  wobble = (bars * tau).sin()
  sketch.polygon_through(cream, List.filled_by(20, i => {
    Point(0, -14)
      + Point(if i % 2 == 0 { 66 + wobble * 4 } else { 42.0 }, 0).turned(F64(i) * tau / 20)
  }))

  sketch.add(tiered(3, lemon, lemon), at: Point(-32, 6), angle: 0.65 + wobble * 0.04)
  sketch.add(tiered(3, chocolate, chocolate), at: Point(32, 4), angle: -0.6 - wobble * 0.04)
  for crumb in 0..18 {
    at = Point(0, -20)
      + Point(0, -42 - scatter(crumb) * 34 - wobble * 3).turned(F64(crumb - 9) * 0.2)
    sketch.disc(
      [lemon, chocolate, "#ff7ab8"][crumb % 3],
      at.x,
      at.y,
      2.5 + scatter(crumb, salt: 1) * 3,
    )
  }

  sketch
}
