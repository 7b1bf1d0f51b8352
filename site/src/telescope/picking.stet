// Finds who or what is at a point of a frame.
import ../art/sketch { Shape }
import ../art/stage
import ../history/cast { Subject }
import ../history/laps { Lap }
import ./frame { Figure, Layer, is_too_small }
import ./optics { Point }

// A click that misses by this many pixels still counts, or thin things would be too hard to hit.
const slack = 5.0

pub data Hit { subject: Subject, lap: Lap, is_on_streamer: Bool = false }

pub fn Hit.is_on_ground(self) -> Bool { stage.is_ground(@subject) and not @is_on_streamer }

pub fn pick(layers: [Layer], point: Point) -> Hit? {
  exact = frontmost(layers, point, 0)
  if exact is some(hit) and not hit.is_on_ground() { return hit }
  near = frontmost(layers, point, slack)
  if near is some(hit) and not hit.is_on_ground() { hit } else { exact }
}

fn frontmost(layers: [Layer], point: Point, margin: F64) -> Hit? {
  for layer in layers {
    for figure in reverse layer.figures {
      // A near miss doesn't count for a streamer, so that people beside one stay easy to hit.
      if margin == 0 and figure.paper is some(paper) and is_on_figure(figure, point, 0) {
        return Hit { subject: paper.subject, lap: paper.lap, is_on_streamer: true }
      }

      subject = figure.subject else continue
      if is_on_figure(figure, point, margin) { return Hit { subject, lap: layer.lap } }
    }
  }

  none
}

fn is_on_figure(figure: Figure, point: Point, margin: F64) -> Bool {
  (local, scale) = (figure.stance.unplace(point), figure.stance.scale)
  figure.shapes.value.any(shape => {
    shape.is_solid and not is_too_small(shape, scale) and is_on_shape(shape, local, margin / scale)
  })
}

fn is_on_shape(shape: Shape, point: Point, margin: F64) -> Bool {
  match shape.form {
    :polygon(corners) => is_inside(corners, point)
      or (margin > 0 and is_near_path(corners + [corners[0]], point, margin))
    :line(points, width) => is_near_path(points, point, width / 2 + margin)
    :oval(center, radii, angle) => {
      offset = (point - center).turned(-angle)
      Point(offset.x / (radii.x + margin), offset.y / (radii.y + margin)).length() <= 1
    }
  }
}

// A ray from a point that's inside crosses an odd number of sides.
fn is_inside(corners: [Point], point: Point) -> Bool {
  var crossings = 0
  for i, from in corners {
    to = corners[(i + 1) % corners.size]
    if (from.y > point.y) == (to.y > point.y) { continue }
    if from.toward(to, (point.y - from.y) / (to.y - from.y)).x > point.x { crossings += 1 }
  }

  crossings % 2 == 1
}

fn is_near_path(points: [Point], point: Point, distance: F64) -> Bool {
  for i in 1..points.size {
    (along, offset) = (points[i] - points[i - 1], point - points[i - 1])
    share = (along.x * offset.x + along.y * offset.y) / max(along.length().powi(2), 1e-9)
    if (offset - along * share.clamp(0, 1)).length() <= distance { return true }
  }

  false
}
