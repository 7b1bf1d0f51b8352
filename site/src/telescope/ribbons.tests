import ./optics { Screen }
import ./zoom { one_lap }

test "each length of streamer runs from one self exactly to the one before" {
  set_time_limit(120s)
  scenery = stage.all_scenery()
  for subject in cast.subjects {
    for lap in subject.latest()..subject.beginning() {
      shot = Shot { screen: Screen(1280, 800), depth: lap * one_lap + 200_000 }
      from = knot_on(scenery[lap], subject, lap, 0.3)
      next = knot_on(scenery[lap + 1], subject, lap + 1, 0.3)
      path = span(from, next, 0.3).map(knot => shot.eye(lap).project(knot.at, knot.nearness))
      expect (path[0] - shot.eye(lap).project(from.at, from.nearness)).length() < 1e-6
      expect (path[strips] - shot.eye(lap + 1).project(next.at, next.nearness)).length() < 1e-6
    }
  }
}

test "a streamer outlines its subject in each lap that shows, and nobody else" {
  (scenery, shot) = (stage.all_scenery(), Shot { screen: Screen(1280, 800), depth: 0 })
  var layers = frame.compose(scenery, shot)
  tie(edit layers, scenery, shot, :person(:pip))
  outlined = layers.map(layer => layer.figures.filter(figure => figure.is_outlined))
  expect outlined.map(figures => figures.size) == [1, 1, 1, 0, 0, 0]
  expect outlined[2][0].subject == Subject.person(:pip)
}

test "the ribbon that's drawn in a lap reaches the self in the next" {
  (scenery, shot) = (stage.all_scenery(), Shot { screen: Screen(1280, 800), depth: 0 })
  var layers = frame.compose(scenery, shot)
  tie(edit layers, scenery, shot, :person(:pip))
  younger = knot_on(scenery[1], :person(:pip), 1, 0)
  target = shot.eye(1).project(younger.at, younger.nearness)
  ribbon = layers[0].figures.last() else panic("the lap is empty")
  tip = ribbon.shapes.value.last_where(shape => shape.form is :polygon(_))
  expect tip?.form is some(:polygon(corners))
    and corners.any(corner => (corner - target).length() < 1)
}
