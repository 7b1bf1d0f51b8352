// What hangs in the sky over each party.
import ../telescope/optics { Point, lap_ratio }
import ./colors
import ./piece { Piece, Stance, on_rim }
import ./sketch { Sketch, scatter }

// Each lap is seen through a round lens, which holds all of its stage.
pub const lens_center = Point(0, 450)
pub const lens_radius = 1040.0

pub fn stars() -> Piece {
  var sketch = Sketch {}
  for i in 0..420 {
    at = on_rim(scatter(i, salt: 3) * 360, -190 - scatter(i, salt: 4) * 620)
    is_over_next_lap = (at * lap_ratio - lens_center).length() < lens_radius * 1.1
    if is_over_next_lap or (at - lens_center).length() > lens_radius - 20 { continue }
    if i % 7 == 0 {
      sketch.add(sparkle(colors.lamplight), at: at, scale: 0.5 + scatter(i) * 0.5)
    } else {
      sketch.disc("#fff6e3b0", at.x, at.y, 0.8 + scatter(i) * 1.1)
    }
  }

  Piece(none, sketch, Stance { at: Point(0, 0) })
}

pub fn sparkle(color: Str) -> Sketch {
  var sketch = Sketch {}
  sketch.polygon(color, [(0, -8), (2, -2), (8, 0), (2, 2), (0, 8), (-2, 2), (-8, 0), (-2, -2)])
  sketch
}
