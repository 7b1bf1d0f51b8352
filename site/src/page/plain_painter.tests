// A slow and plain painter, which works out one pixel of a frame, to compare the canvas with.
import test_tabs { TestColor }
import ../art/sketch { Shape }
import ../telescope/frame { Layer }
import ../telescope/optics { Point }

// How far a point must be from each edge, in pixels, for its color not to be a blend.
const clearance = 1.5

// This is none for the sky, near an edge or an outline, and under anything that's partly clear.
pub fn expected_color(layers: [Layer], point: Point) -> TestColor? {
  for layer in layers {
    for drawn in reverse layer.figures {
      (local, scale) = (drawn.stance.unplace(point), drawn.stance.scale)
      var nearest = F64.infinity()
      for part in reverse drawn.shapes.value {
        if part.size * scale < 1 { continue }
        distance = distance_outside(part, local) * scale
        if distance < -clearance { return opaque(part.color) }
        if distance < clearance { return none }
        if part.is_solid { nearest = min(nearest, distance) }
      }

      if drawn.is_outlined and nearest < 3.5 * scale.sqrt() + clearance { return none }
    }
  }

  none
}

pub fn opaque(color: Str) -> TestColor? {
  if color.size != 7 { return none }
  level = try color[1..].parse_digits(16)
  TestColor { r: level / 0x10000, g: level / 0x100 % 0x100, b: level % 0x100, a: 255 }
}

// This is negative inside the shape. For an oval, it may be nearer to zero than the truth.
pub fn distance_outside(part: Shape, point: Point) -> F64 {
  match part.form {
    :line(points, width) => distance_to_path(points, point) - width / 2
    :oval(center, radii, angle) => {
      offset = (point - center).turned(-angle)
      (Point(offset.x / radii.x, offset.y / radii.y).length() - 1) * min(radii.x, radii.y)
    }
    :polygon(corners) => {
      edge = corners + [corners[0]]
      distance = distance_to_path(edge, point)
      if winding(edge, point) == 0 { distance } else { -distance }
    }
  }
}

fn distance_to_path(path: [Point], point: Point) -> F64 {
  var nearest = F64.infinity()
  for i in 1..path.size {
    (along, offset) = (path[i] - path[i - 1], point - path[i - 1])
    share = (along.x * offset.x + along.y * offset.y) / max(along.length().powi(2), 1e-12)
    nearest = min(nearest, (offset - along * share.clamp(0, 1)).length())
  }

  nearest
}

// How many times a closed path goes round a point.
fn winding(path: [Point], point: Point) -> Int {
  var turns = 0
  for i in 1..path.size {
    (from, to) = (path[i - 1] - point, path[i] - point)
    side = from.x * to.y - to.x * from.y
    if from.y <= 0 < to.y and side > 0 { turns += 1 }
    if to.y <= 0 < from.y and side < 0 { turns -= 1 }
  }

  turns
}
