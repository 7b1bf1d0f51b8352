// What hangs in the sky over each party.
import math { tau }
import ../history/growth { Age }
import ../telescope/optics { Point, lap_ratio }
import ./colors
import ./piece { Piece, Stance, on_rim }
import ./sketch { Sketch, scatter }

// Each lap is seen through a round lens, which holds all of its stage.
pub const lens_center = Point(0, 450)
pub const lens_radius = 1040.0

// Tonight isn't seen through a lens, so its stars go on past where one would end.
pub fn stars(is_tonight: Bool) -> Piece {
  var sketch = Sketch {}
  for i in 0..1000 {
    at = on_rim(scatter(i, salt: 3) * 360, -190 - scatter(i, salt: 4) * 1800)
    is_outside_lens = (at - lens_center).length() > lens_radius - 20
    size = if is_outside_lens { 1.8 } else { 1.0 }
    is_over_next_lap = (at * lap_ratio - lens_center).length() < lens_radius * 1.1
    if is_over_next_lap or (is_outside_lens and not is_tonight) { continue }
    if i % 7 == 0 {
      sketch.add(sparkle(colors.lamplight), at: at, scale: size * (0.5 + scatter(i) * 0.5))
    } else {
      sketch.disc("#fff6e3b0", at.x, at.y, size * (0.8 + scatter(i) * 1.1))
    }
  }

  Piece { ..Piece(none, sketch, Stance { at: Point(0, 0) }), row: -lens_radius }
}

// These float at all distances, which is what shows that the zoom is a flight and not an
// enlargement.
pub fn fireflies(bars: F64) -> List<Piece> {
  List.filled_by(26, i => {
    var sketch = Sketch {}
    turn = (bars + scatter(i)) * tau
    sketch.oval("#fff3b038", 0, 0, 5.5, 5.5, is_solid: false)
    sketch.oval("#fffbe6", 0, 0, 1.8, 1.8, is_solid: false)
    home = Point(190 + scatter(i, salt: 5) * 330, 0).turned(F64(i) / 26 * 3.5 - 0.2)
    stance = Stance {
      at: Point(home.x, home.y * 0.7) + Point(4, 0).turned(turn),
      scale: 0.8 + turn.sin() * 0.3,
    }

    Piece {
      ..Piece(none, sketch, stance),
      nearness: 0.42 + scatter(i, salt: 6) * 0.25,
      row: lens_radius,
    }
  })
}

pub fn sparkle(color: Str) -> Sketch {
  var sketch = Sketch {}
  sketch.polygon(color, [(0, -8), (2, -2), (8, 0), (2, 2), (0, 8), (-2, 2), (-8, 0), (-2, -2)])
  sketch
}

pub fn paper_lantern() -> Sketch {
  var sketch = Sketch {}
  sketch.glow(0, 0, 72)
  sketch.line(colors.cream, 1.2, [(0, 36), (-3, 48), (2, 58), (-1, 68)])
  sketch.box("#e8a23c", -9, 32, 18, 6)
  sketch.disc("#ffe9a8", 0, 0, 35)
  sketch.oval("#fff3c8", 0, 0, 24, 35)
  sketch.oval("#fffbe6", 0, 0, 10, 35)
  sketch
}

pub fn moon(age: Age) -> Piece {
  share = F64(age) / 80
  stance = Stance { at: Point(330, 60).toward(Point(520, -90), share), scale: 0.5 + share / 2 }
  Piece(:thing(:moon), paper_lantern(), stance, knot: Point(0, 36))
}

pub fn ferry(bars: F64) -> Piece {
  var sketch = Sketch {}
  sketch.line(colors.cream, 1.2, [(-15, -22), (-10, 0), (10, 0), (15, -22)])
  sketch.polygon(colors.timber, [(-19, -2), (21, -2), (13, 12), (-14, 12)])
  for (color, width) in [("#ff7a59", 1.0), (colors.cream, 0.62), ("#ff7a59", 0.22)] {
    side = [Point(15, -22), Point(41, -56), Point(44, -78), Point(30, -102), Point(0, -112)]
    right = side.map(point => Point(point.x * width, point.y))
    sketch.polygon_through(color, right + right.reversed().map(point => Point(-point.x, point.y)))
  }

  Piece(:thing(:ferry), sketch, Stance { at: Point(548, 190 + (bars * tau).sin() * 2), lean: 0.3 })
}

const bursts = [
  Point(-160, -150), Point(150, -160), Point(470, 110), Point(-420, 60), Point(600, -10),
]

// There's one more rocket with each decade.
pub fn fireworks(age: Age, bars: F64) -> Piece {
  var sketch = Sketch {}
  for i, center in bursts[..1 + age / 10] {
    life = (bars + 0.45 + F64(i) * 0.37).floor_mod(1)
    spread = 52 * (1 - (1 - life).powi(3))

    // Sparks are too quick to click, so each burst has a clear disc behind it.
    sketch.disc("transparent", center.x, center.y, 42)
    for ray in 0..14 {
      tip = Point(spread * (1 - F64(ray % 2) * 0.25), 0).turned(F64(ray) * tau / 14)
      sketch.line_through(colors.patch(i + 1), 0.1 + 4.5 * (1 - life), [
        center + tip * (0.3 + life * 0.65),
        center + tip,
      ])
    }
  }

  Piece(:thing(:fireworks), sketch, Stance { at: Point(0, 0) }, knot: bursts[0])
}
