// The last lap, where several of the street's landmarks begin as something much smaller.
import math { tau }
import ../telescope/optics { Point }
import ./balcony
import ./colors { cream, dark_timber, patch, timber }
import ./furniture
import ./piece { Piece, at_picnic }
import ./sketch { Sketch }
import ./sky

pub fn blanket() -> Piece {
  var sketch = Sketch {}
  for row in 0..4 {
    for column in 0..7 {
      corners = [
        weave(row, column),
        weave(row, column + 1),
        weave(row + 1, column + 1),
        weave(row + 1, column),
      ]
      sketch.polygon_through(colors.mix(patch(column + row * 2), cream, 0.4), corners)
    }
  }

  sketch.line(dark_timber, 3, [(108, -8), (114, -27), (134, -27), (140, -8)])
  sketch.polygon(timber, [(101, -10), (147, -10), (142, 18), (106, 18)])
  for y in [-2.0, 8.0] { sketch.line("#b97c4e", 2, [(105, y), (143, y)]) }
  Piece(:thing(:bunting), sketch, at_picnic(0, 335), knot: Point(-110, 60))
}

fn weave(row: Int, column: Int) -> Point {
  Point((F64(column) - 3.5) * (40 + F64(row) * 3), F64(row) * 28 - 26)
}

pub fn teapot() -> Piece {
  Piece(:thing(:teapot), furniture.teapot(), at_picnic(60, 440), knot: Point(-17, -11))
}

pub fn spyglass() -> Piece {
  var sketch = Sketch {}
  sketch.shadow(24)
  sketch.add(balcony.tube(2), at: Point(-20, -3), scale: 1.2, angle: -0.15)
  Piece(:thing(:telescope), sketch, at_picnic(-70, 440), knot: Point(-19, -3))
}

pub fn lantern(bars: F64) -> Piece {
  var sketch = Sketch {}
  at = Point(112 + (bars * tau).sin() * 4, -170)
  sketch.line(cream, 1.2, [(124, -27), (120, -70), (at.x, at.y)])
  sketch.add(sky.paper_lantern(), at: at, scale: 0.55)
  Piece(:thing(:moon), sketch, at_picnic(0, 335), knot: at + Point(0, 24))
}
