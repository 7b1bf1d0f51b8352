import ./picking
import ./zoom { deepest, widest }

// A lap is dropped once the eye has passed it. If any of it still showed, the picture would jump.
test "nothing is on the screen at the moment that it's passed" {
  set_time_limit(120s)
  screen = each(Screen(1280, 800), Screen(390, 800), Screen(2560, 700))
  scenery = stage.all_scenery()
  for lap in 0..last_lap {
    for piece in scenery[lap].standing + scenery[lap].posed {
      figure = last_sight(piece, screen) else continue
      for shape in figure.shapes.value {
        on_screen = shape.moved(figure.stance.scale, 0, point => figure.stance.place(point))
        expect not has_corner_on(screen, on_screen)
      }
    }
  }
}

fn last_sight(piece: Piece, screen: Screen) -> Figure? {
  var progress = 0.0
  while not Eye(screen, progress + 0.002).has_passed(piece.nearness) { progress += 0.002 }
  upright(piece, Eye(screen, progress))
}

fn has_corner_on(screen: Screen, shape: Shape) -> Bool {
  match shape.form {
    :polygon(points) | :line(points, _) => points.any(point => screen.shows(point, 0))
    :oval(center, radii, _) => screen.shows(center, max(radii.x, radii.y))
  }
}

test "the eye goes past your ear, and not through your head or the telescope" {
  set_time_limit(120s)
  (scenery, screen) = (stage.all_scenery(), Screen(1280, 800))
  for lap in 0..last_lap {
    beside = compose(scenery, Shot { screen, depth: lap * one_lap + 650_000 })
    expect picking.pick(beside, Point(400, 260)) == picking.Hit { subject: :person(:you), lap }

    leaving = compose(scenery, Shot { screen, depth: lap * one_lap + 815_000 })
    for x in 0..=16 {
      for y in [0.0, 400.0, 800.0] {
        expect picking.pick(leaving, Point(F64(x) * 80, y))?.lap != lap
      }
    }
  }
}

test "the smallest step of the zoom moves no lap by a hundredth of a pixel" {
  screen = Screen(1280, 800)
  for depth in widest + 50_000..=deepest by 50_000 {
    (before, after) = (Shot { screen, depth: depth - 1 }, Shot { screen, depth })
    for lap in zoom.nearest_lap(depth)..=last_lap {
      moved =
        after.eye(lap).project(Point(300, 400), 0.4) - before.eye(lap).project(Point(300, 400), 0.4)
      expect moved.length() < 0.01
    }
  }
}

test "from tonight, you can see five more laps, one inside another" {
  layers = compose(stage.all_scenery(), Shot { screen: Screen(1280, 800), depth: 0 })
  expect layers.map(layer => layer.lap) == [0, 1, 2, 3, 4, 5]
  for i in 1..layers.size {
    (outer, inner) = (layers[i - 1].lens, layers[i].lens)
    expect (inner.center - outer.center).length() + inner.radius < outer.radius
  }
}
