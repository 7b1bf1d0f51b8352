// What the stories say of the buildings and the things, set against what's drawn in that year.
// The lap after is ten years earlier, so `lap + 1` is how things were before.
import ../art/cakes { chocolate, lemon }
import ../art/colors { cream, lamplight, leaf, red, timber }
import ../art/stage
import ../drawn { colored, gap_between, height_of, middle_of, shapes_of, top_of, when, width_of }
import ../telescope/frame { Layer, Shot }
import ../telescope/optics { Screen }
import ../telescope/picking
import ../telescope/zoom { one_lap }
import ./cast { Person, Subject, present_at }
import ./laps { Lap, last_lap }

// Whether something of this color is first drawn in the year that the story mentions it.
fn appears(subject: Subject, words: Str, color: Str) -> Bool {
  lap = when(subject, words)
  not colored(subject, lap, color).is_empty() and colored(subject, lap + 1, color).is_empty()
}

const cake = Subject.thing(:cake)

fn tiers(lap: Lap) -> Int { colored(cake, lap, "#ff9ecb").size }

// How far the cherry is from being right over the plate.
fn bend(lap: Lap) -> F64 {
  shapes = stage.piece_of(cake, lap, 0).shapes.value
  cherry = shapes.filter(shape => shape.color == red)
  middle_of(cherry).x - middle_of(shapes.filter(shape => shape.color == "#ffffff")).x
}

test "the cake leans in every year but the one when it's perfect" {
  for lap in 0..cake.beginning() {
    expect if lap == when(cake, "It's perfect") { bend(lap) == 0 } else { bend(lap) > 5 }
  }

  expect bend(when(cake, "Back to its proper angle")) == bend(when(cake, "badly bent"))
}

test "the cake is half lemon and half chocolate, and gains a tier every twenty years" {
  _ = when(cake, "a tier every twenty years")
  for lap in 2..cake.beginning() { expect tiers(lap - 2) == tiers(lap) + 1 }
  tonight = when(cake, "Half lemon, half chocolate")
  for half in [lemon, chocolate] { expect colored(cake, tonight, half).size == tiers(tonight) }
}

test "the Sea gets a duck, then a fleet, and then the duck's heirs" {
  sea = Subject.thing(:pond)
  expect appears(sea, "A duck has discovered it", "#ffe14d") and appears(sea, "a fleet", red)
  expect colored(sea, when(sea, "a fleet"), red).size == 3
  heirs = when(sea, "The duck has heirs")
  beak = "#ff7a2e"
  expect colored(sea, heirs + 1, beak).size == 1 and colored(sea, heirs, beak).size == 3
}

test "the bench is put where the cakes collided, gets a plaque, and is repainted just once" {
  bench = Subject.thing(:bench)
  spot = shapes_of(bench, when(bench, "the very spot"))
  crash = when(cake, "in midair")
  couple = [Person.mabel, :otto].flat_map(who => colored(:person(who), crash, who.color))
  expect middle_of(spot).x.is_near(middle_of(couple).x, 10) and gap_between(spot, couple) < 10
  expect appears(bench, "Its plaque", lamplight)
  for lap in 0..bench.beginning() {
    expect (seat_color(lap) != seat_color(lap + 1)) == (lap == when(bench, "Repainted"))
  }
}

fn seat_color(lap: Lap) -> Text {
  shapes = shapes_of(:thing(:bench), lap)
  shapes.filter(shape => drawn.largest_area([shape]) == drawn.largest_area(shapes))[0].color
}

test "the long table is your front door, and is longer at each party" {
  trestle = Subject.thing(:trestle)
  door_color = "#2f8fa8"
  expect not colored(trestle, when(trestle, "Your front door"), door_color).is_empty()
  expect drawn.largest_area(colored(:building(:home), 0, door_color)) > 0
  expect colored(trestle, when(trestle, "a doorknob"), lamplight).size == 1
  for lap in 0..trestle.beginning() {
    expect width_of(shapes_of(trestle, lap)) > width_of(shapes_of(trestle, lap + 1))
  }
}

// The ground floor has one window or a shop front, and each of the others has two windows.
fn floors(building: Building, lap: Lap) -> Int {
  1 + colored(:building(building), lap, "#ffb84a").size / 2
}

// Its floors at the party before these words, and at theirs.
fn floors_when(building: Building, words: Str) -> (Int, Int) {
  lap = when(:building(building), words)
  (floors(building, lap + 1), floors(building, lap))
}

test floors_when {
  :home, "Three floors"                  => (3, 3)
  :bakery, "A second floor"              => (1, 2)
  :bakery, "A third floor"               => (2, 3)
  :bakery, "Three tiers"                 => (3, 3)
  :surgery, "One room"                   => (1, 1)
  :surgery, "An upstairs has been added" => (1, 2)
  :quiet_house, "A second floor"         => (1, 2)
  :quiet_house, "A third floor"          => (2, 3)
  :dance_hall, "A room upstairs"         => (1, 2)
}

test "the houses get their walls, window boxes, curtains and ivy when their stories say" {
  home = Subject.building(:home)
  expect appears(home, "It has walls now", home.color())
  expect appears(home, "window boxes", "#ff5f8a")
  expect appears(:building(:surgery), "window boxes", "#ff5f8a")
  expect appears(:building(:dance_hall), "thick curtains", "#8c2257")
  expect appears(home, "The ivy", leaf)
  expect not colored(:building(:bakery), when(:building(:bakery), "The ivy"), leaf).is_empty()
}

test "the lighthouse is lit, and later raised by a floor" {
  lighthouse = Subject.building(:lighthouse)
  expect appears(lighthouse, "Lit at last", "#fff3b0")
  lap = when(lighthouse, "Raised by a floor")
  expect height_of(shapes_of(lighthouse, lap)) > height_of(shapes_of(lighthouse, lap + 1)) + 20
}

test "the tree begins as a core, and gets its apples, its carving and its kite on time" {
  (tree, kite) = (Subject.thing(:tree), Subject.thing(:kite))
  expect height_of(shapes_of(tree, when(tree, "An apple core"))) < 40
  expect appears(tree, "A sapling", leaf) and appears(tree, "Its first apples", red)
  expect appears(tree, "carved M + O", timber)
  expect when(tree, "caught a kite") == kite.beginning()
  for lap in 0..=kite.beginning() {
    expect gap_between(shapes_of(kite, lap), shapes_of(tree, lap)) < 15
  }

  for lap in 0..=when(kite, "Higher than it ever flew") {
    expect top_of(shapes_of(kite, lap)) < top_of(shapes_of(kite, lap + 1))
  }
}

test "the telescope grows from the spyglass, and sees as many laps as its story says" {
  telescope = Subject.thing(:telescope)
  lengths = ["pocket spyglass", "on three legs", "Lengthened", "It sees eight laps"].map(words => {
    sections(when(telescope, words))
  })

  expect lengths == [2, 2, 3, 6]
  expect colored(telescope, when(telescope, "on three legs"), timber).size == 3
  seen = ["two laps", "makes it three", "eight laps"].map(words => 8 - when(telescope, words))
  expect seen == [2, 3, 8]
}

test "the bunting has new flags at every party" {
  bunting = Subject.thing(:bunting)
  for lap in 0..when(bunting, "into triangles") { expect flags(lap) > flags(lap + 1) > 0 }
  expect flags(when(bunting, "picnic blanket")) == 0
}

fn flags(lap: Lap) -> Int {
  shapes_of(:thing(:bunting), lap).count(shape => shape.form is :polygon([_, _, _]))
}

test "the moon starts out tied to the basket, and then swells as it rises, string and all" {
  moon = Subject.thing(:moon)
  picnic = when(moon, "tied to the picnic basket")
  handle = colored(:thing(:bunting), picnic, colors.dark_timber)
  expect gap_between(colored(moon, picnic, cream), handle) < 16
  for lap in 0..when(moon, "came undone") {
    (before, now) = (colored(moon, lap + 1, moon.color()), colored(moon, lap, moon.color()))
    expect top_of(now) < top_of(before) and now[0].size > before[0].size
  }

  expect colored(moon, when(moon, "a bit of string"), cream).size == 1
}

test "the street is footprints, then a track, then paved, then widened" {
  street = Subject.thing(:street)
  expect shapes_of(street, when(street, "footprints")).all(shape => shape.size < 15)
  expect appears(street, "A track", "#e2bd84") and appears(street, "Paved", "#fbd9a8")
  lap = when(street, "Widened")
  expect width_of(shapes_of(street, lap)) > width_of(shapes_of(street, lap + 1)) + 100
}

test "the tortoise never turns back, is halfway when he says, and gets his dandelion" {
  tortoise = Subject.thing(:tortoise)
  places = List.filled_by(9, lap => middle_of(shapes_of(tortoise, lap)).x)
  for lap in 0..8 { expect places[lap] > places[lap + 1] }
  expect places[when(tortoise, "Halfway")].is_near((places[0] + places[8]) / 2, 10)
  expect appears(tortoise, "got his dandelion", "#ffc400")
}

test "the teapot makes tea for as many as are there, not counting the baby" {
  guests = ["Tea for two", "Tea for five"].map(words => {
    lap = when(:thing(:teapot), words)
    present_at(lap).count(subject => subject is :person(_) and subject.age(lap) > 0)
  })

  expect guests == [2, 5]
}

fn has_front_door(lap: Lap) -> Bool {
  colored(:building(:home), lap, lamplight).any(knob => knob.form is :oval(_, _, _))
}

fn sections(lap: Lap) -> Int { colored(:thing(:telescope), lap, "#f5b942").size }

fn is_tortoise_in_street(lap: Lap) -> Bool {
  shot = Shot { screen: Screen(1320, 820), depth: lap * one_lap }
  layer = frame.compose(stage.all_scenery(), shot)[0]
  feet = layer.figures.filter(it => it.subject == Subject.thing(:tortoise))[0].stance.at
  street = layer.figures.filter(it => it.subject == Subject.thing(:street))
  picking.pick([Layer { ..layer, figures: street }], feet) is not none
}

test "your house has a front door at just the parties since Wilf made another" {
  made = when(:thing(:trestle), "made another door")
  for lap in 0..last_lap { expect (lap, has_front_door(lap)) == (lap, lap <= made) }
}

test "the telescope gains a section each time that it's worked on, and at no other party" {
  works = ["Lengthened", "A spare lens", "rebuilt it twice", "rebuilt it twice"]
  for lap in 0..last_lap {
    done = works.count(words => when(:thing(:telescope), words) == lap)
    expect (lap, sections(lap)) == (lap, sections(lap + 1) + done)
  }
}

test "the tortoise is in the street from the crash until he has crossed it, and at no other party" {
  tortoise = Subject.thing(:tortoise)
  (first, across) = (when(tortoise, "some sort of crash"), when(tortoise, "has crossed the street"))
  for lap in 0..=last_lap {
    expect (lap, is_tortoise_in_street(lap)) == (lap, across < lap <= first)
  }
}

test "the raised stone, the daisies in the paving and the letterbox are there to be seen" {
  (street, trestle) = (Subject.thing(:street), Subject.thing(:trestle))
  expect appears(street, "One stone sticks up", "#c98a6c")
  daisies = when(:thing(:meadow), "come up through the paving")
  for lap in 0..=last_lap {
    expect colored(street, lap, "#ffc233").is_empty() == (lap > daisies)
  }

  expect colored(trestle, when(trestle, "The letterbox"), colors.ink).size == 1
}

const scorched = "#d9962b"
const open_air = "#4a2350"

test "the shed's first roof is in the open sky ever since it was seen, and is part of the shed" {
  (shed, screen) = (Subject.building(:workshop), Screen(1280, 820))
  for lap in 0..=shed.beginning() {
    roof = colored(shed, lap, scorched)
    expect (lap, roof.is_empty()) == (lap, lap > when(shed, "The first roof can be seen"))
    if roof.is_empty() { continue }

    layer = frame.compose(stage.all_scenery(), Shot { screen, depth: lap * one_lap })[0]
    expect picking.pick([layer], screen.origin + middle_of(roof))?.subject == shed
    behind = Layer { ..layer, figures: layer.figures.filter(figure => figure.subject != shed) }
    for corner in roof.flat_map(drawn.points_of).map(point => screen.origin + point) {
      expect screen.shows(corner, 0) and picking.pick([behind], corner) is none
    }
  }
}

test "Mr Grimsby has had one window open since it was seen, and no other house has any" {
  (house, his) = (Subject.building(each(Building.all)), Subject.building(:quiet_house))
  for lap in 0..=house.beginning() {
    open = if house == his and lap <= when(his, "seen open") { 1 } else { 0 }
    expect (lap, colored(house, lap, open_air).size) == (lap, open)
  }
}
