import ../drawn
import ../history/cast { present_at }
import ../history/laps { last_lap }

// What's wrong with a close-up, by the words of the rule. `spans` is from `drawn.spans_of`, and
// `screen` is framed.
pub fn faults(
  subject: Subject,
  spans: [(Point, Point)],
  screen: Screen,
  covered: [Bounds],
) -> List<Text> {
  var found = Set<Text>()
  shorter = min(screen.width, screen.height)
  is_any_size = screen.width == 400 and screen.height == 400
  for corner in [Point(0, 0), Point(screen.width, screen.height)] {
    staged = (corner - screen.origin) / screen.unit
    if not drawn.roomy.shows(drawn.roomy.origin + staged, 0) { _ = found.add("too far out") }
  }

  for (first, last) in spans {
    (from, to) = (screen.origin + first * screen.unit, screen.origin + last * screen.unit)
    if not screen.shows(from, -10) or not screen.shows(to, -10) { _ = found.add("cut off") }
    is_clear = covered.all(cover => {
      max(
        max(cover.left - to.x, from.x - cover.right),
        max(cover.top - to.y, from.y - cover.bottom),
      ) >= 10
    })

    if not is_clear { _ = found.add("covered") }
    longer = max(to.x - from.x, to.y - from.y)
    is_right_size = if drawn.sprawling.has(subject) {
      screen.power == 2
    } else {
      is_any_size or (screen.power > 1.05 and shorter / 3 <= longer <= shorter * 2 / 3)
    }

    if not is_right_size { _ = found.add("the wrong size") }
  }

  found.keys()
}

fn cover(left: F64, top: F64, right: F64, bottom: F64) -> Bounds {
  Bounds { left, top, right, bottom }
}

// The heading, the card, the tools and the years. page/layout.tests tries the real ones.
const layouts: List<(Screen, List<Bounds>)> = [
  (
    Screen(1320, 820),
    [
      cover(24, 20, 320, 120), cover(24, 132, 320, 355),
      cover(1075, 14, 1306, 46), cover(324, 748, 996, 809),
    ],
  ),
  (
    Screen(568, 320),
    [
      cover(10, 7, 240, 68), cover(328, 78, 558, 251), cover(323, 14, 554, 46),
      cover(89, 292, 479, 318),
    ],
  ),
  (
    Screen(375, 553),
    [
      cover(14, 14, 361, 95), cover(14, 361, 361, 515), cover(161, 32, 365, 70),
      cover(6, 520, 369, 551),
    ],
  ),
]

test "everyone and everything at every party is framed large and clear, however they dance" {
  set_time_limit(120s)
  lap: Lap = each(0..=last_lap)
  for subject in present_at(lap) {
    spans = drawn.spans_of(subject, lap)
    for (screen, covered) in layouts {
      framed = screen.framed(CloseUp(subject, lap, screen, covered).framing)
      expect (subject, screen, faults(subject, spans, framed, covered)) == (subject, screen, [])
    }
  }
}

test "with nothing in the way, a subject is in the middle, without its glow or its first roof" {
  screen = Screen(1000, 500)
  subject = each(Subject.thing(:moon), Subject.building(:workshop), Subject.building(:lighthouse))
  framed = screen.framed(CloseUp(subject, 0, screen, []).framing)
  (first, last) = drawn.spans_of(subject, 0)[0]
  expect (framed.origin + first.toward(last, 0.5) * framed.unit - Point(500, 250)).length() < 1
  expect (max(last.x - first.x, last.y - first.y) * framed.unit).is_near(300, 1)
}

test "with nothing in the way, a close-up is just of its subject, or else of the whole collision" {
  set_time_limit(120s)
  (screen, lap) = (Screen(1000, 500), each(0..=last_lap))
  for subject in present_at(lap).filter(it => not drawn.sprawling.has(it)) {
    framed = screen.framed(CloseUp(subject, lap, screen, []).framing)
    corners = drawn.spans_of(subject, lap).flat_map(((first, last)) => [first, last])
    seen = Bounds.around(corners.map(corner => framed.origin + corner * framed.unit))
    is_in_middle = (seen.middle() - Point(500, 250)).length() < 2
    is_right_size = max(seen.width(), seen.height()).is_near(300, 3)
    expect (subject, is_in_middle, is_right_size) == (subject, true, true)
  }
}

test "a window that has no room to spare still gets a close-up, which is never a shrinking" {
  screen = Screen(200, 200)
  covered = [cover(0, 0, 200, each(150.0, 170.0, 200.0))]
  framing = CloseUp(:thing(:tree), 0, screen, covered).framing
  expect 1 <= framing.power < 2 and framing.aim.length() < 1
}
