// Paints a frame on the canvas. Nothing here decides what's in the picture.
import browser
import math { tau }
import ../art/colors
import ../art/sketch { Shape }
import ../telescope/frame { Circle, Figure, Layer, is_too_small }
import ../telescope/optics { Point, Screen }

// Each sky is inside the one before it, but each street is behind the one before it.
pub fn layers(pen: CanvasRenderingContext2D, screen: Screen, layers: [Layer]) {
  pen.line_cap = :round
  pen.line_join = :round
  for i, layer in layers { sky(pen, screen, layer, i == 0) }
  for layer in reverse layers {
    for each_figure in layer.figures { figure(pen, each_figure) }
  }
}

fn sky(pen: CanvasRenderingContext2D, screen: Screen, layer: Layer, fills_screen: Bool) {
  (center, radius, dusk) = (layer.world.center, layer.world.radius, colors.dusk(layer.lap))
  light = pen.create_radial_gradient(center.x, center.y, radius, center.x, center.y, radius * 2)
  light.add_color_stop(0, dusk.horizon)
  light.add_color_stop(0.17, colors.mix(dusk.horizon, dusk.middle, 0.66))
  light.add_color_stop(0.35, dusk.middle)
  light.add_color_stop(0.65, colors.mix(dusk.middle, dusk.overhead, 0.7))
  light.add_color_stop(1, dusk.overhead)
  pen.fill_style = light
  if fills_screen {
    pen.fill_rect(0, 0, screen.width, screen.height)
    return
  }

  pen.begin_path()
  pen.arc(layer.lens.center.x, layer.lens.center.y, layer.lens.radius, 0, tau)
  pen.fill()
  ring(pen, layer.lens, 0.075, "#ffe9a826")
  ring(pen, layer.lens, 0.036, "#b9772e")
  ring(pen, layer.lens, 0.022, "#ffd879")
}

fn ring(pen: CanvasRenderingContext2D, around: Circle, share: F64, color: Str) {
  pen.stroke_style = color
  pen.line_width = around.radius * share
  pen.begin_path()
  pen.arc(around.center.x, around.center.y, around.radius * (1 + share / 2), 0, tau)
  pen.stroke()
}

fn figure(pen: CanvasRenderingContext2D, figure: Figure) {
  stance = figure.stance
  pen.save()
  pen.translate(stance.at.x, stance.at.y)
  pen.rotate(stance.lean)
  pen.scale(stance.scale * stance.facing.sign, stance.scale)
  if figure.is_outlined { outline(pen, figure) }
  for part in figure.shapes.value {
    if not is_too_small(part, stance.scale) { shape(pen, part) }
  }

  pen.restore()
}

// A thick line goes round each shape, and the figure itself then covers all but the outermost edge.
fn outline(pen: CanvasRenderingContext2D, figure: Figure) {
  scale = figure.stance.scale
  pen.stroke_style = "#ffffff"
  for part in figure.shapes.value {
    if not part.is_solid or is_too_small(part, scale) { continue }
    trace_path(pen, part)
    pen.line_width = figure.outline_width + (if part.form is :line(_, width) { width } else { 0.0 })
    pen.stroke()
  }
}

fn shape(pen: CanvasRenderingContext2D, shape: Shape) {
  trace_path(pen, shape)
  if shape.form is :line(_, width) {
    pen.stroke_style = shape.color
    pen.line_width = width
    pen.stroke()
  } else {
    pen.fill_style = shape.color
    pen.fill()
  }
}

fn trace_path(pen: CanvasRenderingContext2D, shape: Shape) {
  pen.begin_path()
  match shape.form {
    :polygon(corners) => {
      for corner in corners { pen.line_to(corner.x, corner.y) }
      pen.close_path()
    }
    :line(points, _) => for point in points { pen.line_to(point.x, point.y) }
    :oval(center, radii, angle) => pen.ellipse(center.x, center.y, radii.x, radii.y, angle, 0, tau)
  }
}
