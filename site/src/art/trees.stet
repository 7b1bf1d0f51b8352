// The great tree, the kite that it caught, and the orchard that came from its apples.
import math { tau }
import ../history/growth { Age }
import ../telescope/optics { Point }
import ./colors { cream, dark_timber, red, timber }
import ./piece { Piece, Stance, on_rim, rim_nearness, world_center }
import ./sketch { Sketch, scatter }

const tree_stance = Stance { at: on_rim(25, 52), lean: 0.16 }

// Where each clump of leaves is on the full-grown tree, and its radius. A tree gains one a decade.
const clumps: List<(F64, F64, F64)> = [
  (0, -320, 88), (-70, -262, 68), (78, -272, 72), (8, -248, 62),
  (92, -345, 64), (-72, -338, 58), (152, -278, 54), (18, -385, 54),
]

fn size_at(age: Age) -> F64 { F64(growth.tree_height(age)) / 100 }

pub fn great_tree(age: Age) -> Piece {
  if age == 0 {
    // The star is on the tip of the stalk, from where it doesn't reach the pip.
    return Piece(
      :thing(:tree),
      apple_core(),
      Stance { ..tree_stance, scale: 1.3 },
      knot: Point(2, -27),
    )
  }

  sketch = apple_tree(age)
  Piece(:thing(:tree), sketch, Stance { ..tree_stance, scale: size_at(age) }, knot: Point(0, -300))
}

fn apple_core() -> Sketch {
  var sketch = Sketch {}
  sketch.shadow(13)
  sketch.polygon(cream, [(-8, -4), (-3, -11), (-8, -18), (8, -18), (3, -11), (8, -4)])
  for y in [-3.0, -19.0] { sketch.oval(red, 0, y, 9, 3.5) }
  sketch.line(dark_timber, 2, [(0, -21), (2, -27)])
  sketch.oval(colors.ink, 0, -11, 1.2, 2)
  sketch
}

fn apple_tree(age: Age) -> Sketch {
  var sketch = Sketch {}
  girth = 8 + F64(age) / 5
  sketch.shadow(girth * 3)
  sketch.line(dark_timber, girth * 0.6, [(0, -130), (-50, -195), (-70, -260)])
  if age >= 20 {
    sketch.line("#6b3f45", girth * 0.6, [(0, -150), (55, -200), (78, -270)])
  }

  sketch.polygon(dark_timber, [
    (-girth * 1.8, 2),
    (-girth, -24),
    (-girth / 2, -290),
    (girth / 2, -290),
    (girth, 2),
  ])
  sketch.polygon("#6b3f45", [(girth * 0.2, 2), (girth / 2, -290), (girth, -24), (girth * 1.8, 2)])
  if age >= 40 { add_carving(edit sketch) }
  for i, (x, y, radius) in clumps {
    if i * 10 > age { break }
    add_clump(edit sketch, Point(x, y), radius, i)
    if age < 20 { continue }
    for apple in 0..3 {
      at = Point(x, y) + Point(radius * 0.55, 0).turned(scatter(i) * tau + F64(apple) * 2.3)
      sketch.disc(red, at.x, at.y, 6.5)
    }
  }

  sketch
}

// “M + O”, down the trunk.
fn add_carving(edit sketch: Sketch) {
  sketch.line(timber, 1.8, [(-6, -80), (-5, -92), (0, -84), (5, -92), (6, -80)])
  sketch.line(timber, 1.8, [(0, -75), (0, -67), (0, -71), (-4, -71), (4, -71)])
  ring = List.filled_by(9, i => Point(0, -56) + Point(5.5, 0).turned(F64(i) * tau / 8))
  sketch.line_through(timber, 1.8, ring)
}

fn add_clump(edit sketch: Sketch, center: Point, radius: F64, index: Int) {
  corners = List.filled_by(7, i => center + Point(radius, 0).turned(F64(i) * tau / 7 + F64(index)))
  sketch.polygon_through(colors.leaf, corners)
  for i, corner in corners {
    next = corners[(i + 1) % corners.size]
    outward = (corner.toward(next, 0.5) - center) / radius
    light = (0.5 - outward.x * 0.4 - outward.y * 0.25).clamp(0, 1)
    tip = center + Point(-0.15, -0.1) * radius
    sketch.polygon_through(colors.mix("#15705f", "#8fdc5e", light), [tip, corner, next])
  }
}

// The kite is stuck on one twig, so it rises as the tree grows.
pub fn kite(tree_age: Age) -> Piece {
  var diamond = Sketch {}, sketch = Sketch {}
  diamond.line(cream, 1.5, [(0, 28), (8, 42), (6, 56), (18, 68), (20, 82)])
  for (x, y) in [(8.0, 42.0), (6.0, 56.0), (18.0, 68.0)] {
    diamond.polygon("#ffd23f", [(x - 6, y - 4), (x + 6, y + 4), (x + 6, y - 4), (x - 6, y + 4)])
  }

  diamond.polygon("#ff4141", [(0, -24), (19, -5), (0, 30), (-19, -5)])
  diamond.polygon("#ff9a8a", [(0, -24), (0, 30), (19, -5), (-19, -5)])
  twig = Point(-28, -352) * size_at(tree_age)
  sketch.add(diamond, at: twig, angle: 0.4)
  Piece(:thing(:kite), sketch, tree_stance, knot: twig + Point(-12, 28))
}

pub fn orchard(age: Age) -> Piece {
  var sketch = Sketch {}, tree = Sketch {}
  tree.polygon(dark_timber, [(-9, 0), (-4, -80), (4, -80), (9, 0)])
  add_clump(edit tree, Point(0, -105), 56, 0)
  if age >= 20 {
    for (x, y) in [(-22.0, -95.0), (18.0, -122.0)] { tree.disc(red, x, y, 6) }
  }

  stances = List.filled_by(15, i => {
    degrees = 75 + F64(i) * 14.4
    scale = (0.3 + size_at(age)) * (0.7 + scatter(i) * 0.5)
    Stance { at: on_rim(degrees, 10) - world_center, scale, lean: degrees.to_radians() }
  })

  for stance in stances {
    sketch.add(tree, at: stance.at, scale: stance.scale, angle: stance.lean)
  }

  // The knot is on the first tree's leaves, and rises with them once they've grown past it. Its
  // trunk is too near the bottom of the window.
  knot = if age < 20 { on_rim(73.5, -20) - world_center } else { stances[0].place(Point(-24, -64)) }
  Piece {
    ..Piece(:thing(:orchard), sketch, Stance { at: world_center }, knot: knot),
    nearness: rim_nearness,
  }
}
