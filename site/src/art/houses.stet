// The buildings. Each is drawn from its age, with its door at the origin and its shaded side toward
// the street.
import ../history/cast { Building }
import ../history/growth { Age }
import ../telescope/optics { Point }
import ./balcony
import ./colors { cream, dark_timber, ink, lamplight, shaded, timber }
import ./piece { Facing, Piece, Stance, on_rim }
import ./sketch { Sketch, scatter }

// `half` is half of the front's width, and `storey` is the height of one floor.
data Plan { degrees: F64, inset: F64, half: F64, storey: F64, roof: Literal }

table plan_of(building: Building) -> Plan {
  :home        => Plan { degrees: -27, inset: 40, half: 50, storey: 92, roof: "#2f8fa8" }
  :bakery      => Plan { degrees: -43, inset: 62, half: 56, storey: 62, roof: "#e8554e" }
  :lighthouse  => Plan { degrees: -56, inset: 24, half: 32, storey: 36, roof: "#f0484f" }
  :quiet_house => Plan { degrees: -69, inset: 44, half: 42, storey: 48, roof: "#4a4a96" }
  :surgery     => Plan { degrees: 37, inset: 38, half: 48, storey: 64, roof: "#f2764b" }
  :dance_hall  => Plan { degrees: 52, inset: 56, half: 60, storey: 66, roof: "#6d55d6" }
  :workshop    => Plan { degrees: 67, inset: 60, half: 42, storey: 62, roof: "#ffc233" }
}

const side_width = 26.0
const side_rise = 12.0

// Where the firework shed's first roof has got to, in the sky above it.
const first_roof_spot = Point(596, 236)

// Houses fan out round the world, apart from yours, whose balcony has to be level.
pub fn stance(building: Building) -> Stance {
  plan = plan_of(building)
  lean = if building == :home { -0.05 } else { plan.degrees.to_radians() * 0.7 }
  facing = if plan.degrees < 0 { Facing.right } else { :left }
  Stance { at: on_rim(plan.degrees, plan.inset), lean, facing }
}

pub fn house(building: Building, age: Age) -> Piece {
  (plan, floors) = (plan_of(building), growth.floors(building, age))
  var sketch = if age < 10 {
    timber_frame(plan, floors)
  } else if building == :lighthouse {
    lighthouse(plan, floors)
  } else {
    finished(building, plan, floors, age)
  }

  if building == :home { sketch.add(balcony.deck(), at: balcony.spot) }
  flown = if building == :workshop and age >= 20 { first_roof() } else { Sketch {} }
  sketch.add(flown, at: stance(building).unplace(first_roof_spot), angle: 1.2)
  placed =
    Piece(:building(building), sketch, stance(building), knot: Point(0, -plan.storey * F64(floors)))

  // The houses stand round the edge, so even the nearest is behind everything in the square.
  Piece { ..placed, row: placed.row / 3, strays: flown.shapes.size }
}

fn timber_frame(plan: Plan, floors: Int) -> Sketch {
  var sketch = Sketch {}
  (half, top) = (plan.half, -plan.storey * F64(floors))
  sketch.polygon("#ffe9a824", [(-half, 0), (-half, top), (0, top - half), (half, top), (half, 0)])
  for floor in 0..floors {
    (low, high) = (-plan.storey * F64(floor), -plan.storey * F64(floor + 1))
    brace = if floor % 2 == 0 { half } else { -half }
    back = half + side_width
    sketch.line(dark_timber, 4, [(back, low - side_rise), (back, high - side_rise), (half, high)])
    sketch.line("#b97c4e", 4, [(-brace, low), (brace, high)])
    sketch.line(timber, 6, [(-half, low), (-half, high), (half, high), (half, low)])
  }

  sketch.line(timber, 6, [(-half, top), (0, top - half), (half, top)])
  sketch.line(cream, 2, [(0, top - half), (0, top - half - 26)])
  sketch.polygon(plan.roof, [(0, top - half - 26), (22, top - half - 19), (0, top - half - 12)])
  sketch.box("#c9b6c9", -half - 6, -7, half * 2 + 12, 12)
  sketch
}

fn finished(building: Building, plan: Plan, floors: Int, age: Age) -> Sketch {
  var sketch = shell(building.color, plan, -plan.storey * F64(floors))
  for floor in 1..floors {
    y = -plan.storey * F64(floor)
    sketch.box(shaded(building.color, share: 0.14), -plan.half, y - 2, plan.half * 2, 4)
    for x in [-0.46, 0.46] {
      at = Point(plan.half * x, y - plan.storey * 0.52)
      sketch.add(window(plan.roof, age), at: at)
      if building == :dance_hall { sketch.add(curtains(), at: at) }

      // Mr Grimsby opens the one that has a view of the doctor's.
      if building == :quiet_house and age >= 40 and floor == 2 and x > 0 {
        sketch.add(open_casements(), at: at)
      }
    }
  }

  // Your first front door is in use as the long table.
  entrance = if building == :home and age < 20 { doorway() } else { door(plan.roof) }
  sketch.add(entrance, at: Point(plan.half * 0.45, 0), scale: min(plan.storey / 62, 1.25))
  if building == :bakery {
    sketch.add(shop_front())
  } else {
    sketch.add(window(plan.roof, age), at: Point(-plan.half * 0.46, -plan.storey * 0.52))
  }

  if building == :dance_hall {
    for bulb in -4..=4 {
      sketch.disc(lamplight, F64(bulb) * 13.5, -plan.storey + 4, 3.5)
    }
  }

  add_ivy(edit sketch, plan, age)
  sketch
}

// The walls, the roof and the chimney. `top` is the height of the eaves.
fn shell(color: Str, plan: Plan, top: F64) -> Sketch {
  var sketch = Sketch {}
  (half, back, peak) = (plan.half, plan.half + side_width, top - plan.half)
  sketch.box(shaded(color, share: 0.4), -half * 0.75, peak, 16, half)
  sketch.box(cream, -half * 0.75 - 3, peak - 5, 22, 6)
  sketch.polygon(shaded(color), [
    (half, 0),
    (half, top),
    (back, top - side_rise),
    (back, -side_rise),
  ])
  sketch.polygon(color, [(-half, 0), (-half, top), (0, peak), (half, top), (half, 0)])
  sketch.polygon("#ffffff22", [(-half, 0), (half, top), (half, 0)])
  sketch.polygon(shaded(plan.roof, share: 0.2), [
    (0, peak - 4),
    (side_width, peak - 4 - side_rise),
    (back + 8, top + 5 - side_rise),
    (half + 6, top + 8),
  ])
  sketch.line(plan.roof, 8, [(-half - 5, top + 5), (0, peak), (half + 5, top + 5)])
  sketch.disc(cream, 0, top - half * 0.36, 9.5)
  sketch.disc("#ffc85a", 0, top - half * 0.36, 6.5)
  sketch
}

fn window(trim: Str, age: Age) -> Sketch {
  var sketch = Sketch {}
  sketch.box(trim, -17, -15, 34, 30)
  sketch.box(cream, -12, -16, 24, 32)
  sketch.box("#ffb84a", -9.5, -13.5, 19, 27)
  sketch.polygon(lamplight, [(-9.5, -13.5), (9.5, -13.5), (-9.5, 13.5)])
  sketch.line(cream, 2, [(0, -13), (0, 13), (0, 0), (-9, 0), (9, 0)])
  if age >= 30 {
    sketch.polygon("#2a9463", [(-16, 11), (16, 11), (13, 21), (-13, 21)])
    for x in [-9.0, 0.0, 9.0] { sketch.disc("#ff5f8a", x, 11, 3.5) }
  }

  sketch
}

fn curtains() -> Sketch {
  var sketch = Sketch {}
  for side in [-1.0, 1.0] {
    sketch.polygon("#8c2257", [(0, -14), (side * 10, -14), (side * 10, 8), (side * 3, 8)])
  }

  sketch
}

fn open_casements() -> Sketch {
  var sketch = Sketch {}
  sketch.box("#4a2350", -10, -14, 20, 22)
  for side in [-1.0, 1.0] {
    sketch.polygon(cream, [(side * 10, -15), (side * 24, -22), (side * 24, 15), (side * 10, 8)])
    sketch.polygon("#bfe9ff", [(side * 12, -13), (side * 22, -18), (side * 22, 11), (side * 12, 6)])
  }

  sketch
}

// It's a scorched copy of the second, and a long way off.
fn first_roof() -> Sketch {
  var sketch = Sketch {}
  sketch.polygon(Building.workshop.color, [(-28, 9), (-8, -13), (12, 9), (0, 6), (-12, 11)])
  sketch.polygon("#d9962b", [(-8, -15), (10, -22), (35, 5), (16, 14)])
  sketch.polygon("#6b3f45", [(16, 14), (17, 4), (22, 6), (24, -3), (29, 2), (35, 5)])
  sketch.line("#f5b942", 5, [(-31, 12), (-8, -13), (15, 12)])
  sketch
}

const door_corners: List<(F64, F64)> = [
  (-12, 0), (-12, -39), (-6, -46), (6, -46), (12, -39), (12, 0),
]

fn doorway() -> Sketch {
  var sketch = Sketch {}
  sketch.polygon(cream, [(-15, 0), (-15, -40), (-7, -49), (7, -49), (15, -40), (15, 0)])
  sketch.polygon(ink, door_corners)
  sketch
}

fn door(color: Str) -> Sketch {
  var sketch = doorway()
  sketch.polygon(color, door_corners)
  sketch.disc(lamplight, 6, -20, 2.2)
  sketch
}

fn shop_front() -> Sketch {
  var sketch = Sketch {}
  sketch.box(dark_timber, -49, -46, 52, 36)
  sketch.box("#fff0c0", -46, -44, 46, 31)
  for x in [-37.0, -23.0, -9.0] { sketch.oval("#d98840", x, -18, 6, 4.5) }
  for stripe in 0..8 {
    x = -60 + F64(stripe) * 15
    color = if stripe % 2 == 0 { colors.red } else { cream }
    sketch.polygon(color, [
      (x * 0.92, -62),
      (x * 0.92 + 14, -62),
      (x + 15, -46),
      (x + 7.5, -40),
      (x, -46),
    ])
  }

  sketch
}

// The ivy gains a leaf a year, and each leaf stays where it grew.
fn add_ivy(edit sketch: Sketch, plan: Plan, age: Age) {
  for leaf in 0..max(age - 40, 0) {
    (x, y) = (-plan.half + scatter(leaf) * 16 - 5, -6 - F64(leaf) * plan.storey / 13)
    color = if leaf % 2 == 0 { colors.leaf } else { "#24855f" }
    sketch.polygon(color, [(x - 9, y), (x, y - 9), (x + 9, y - 1), (x + 1, y + 8)])
  }
}

fn lighthouse(plan: Plan, floors: Int) -> Sketch {
  var sketch = Sketch {}
  for floor in 0..floors {
    (low, high) = (-plan.storey * F64(floor), -plan.storey * F64(floor + 1))
    (wide, narrow) = (plan.half - F64(floor) * 3.5, plan.half - F64(floor + 1) * 3.5)
    color = if floor % 2 == 0 { cream } else { colors.red }
    sketch.polygon(color, [(-wide, low), (-narrow, high), (narrow, high), (wide, low)])
    sketch.polygon(shaded(color), [
      (wide * 0.4, low),
      (narrow * 0.4, high),
      (narrow, high),
      (wide, low),
    ])
  }

  top = -plan.storey * F64(floors)
  sketch.add(door("#4a72e0"), at: Point(-6, 0), scale: 0.6)
  sketch.glow(0, top - 16, 58)
  sketch.box("#fff3b0", -13, top - 28, 26, 26)
  sketch.box(ink, -25, top - 5, 50, 6)
  sketch.polygon(plan.roof, [(-20, top - 27), (0, top - 46), (20, top - 27)])
  sketch
}
