// People and buildings age in order. growth.stet proves that of the figures, and these test it of
// the drawings, for everyone and at every party.
import ../drawn { colored, height_of, largest_area, shapes_of }
import ../history/cast { Building, Person, Subject }
import ../history/growth
import ../history/laps { Lap, last_lap }
import ./colors
import ./looks { look_of }
import ./stage

// How white each of the shapes that make up someone's hair is, as a percentage.
fn whiteness(person: Person, lap: Lap) -> List<Int> {
  shades = List.filled_by(101, i => colors.mix(look_of(person).hair, "#e4e2f5", F64(i) / 100))
  shapes_of(:person(person), lap).filter_map(shape => shades.find(shape.color))
}

test "hair keeps its color until forty, and is then whiter at each party until it's all white" {
  person = each(Person.all)
  subject = Subject.person(person)
  var before = 0
  for lap in reverse subject.latest()..=subject.beginning() {
    locks = whiteness(person, lap)
    expect Set.of(locks).size == 1
    (white, age) = (locks[0], subject.age(lap))
    expect if age <= 40 { white == 0 } else if age >= 74 { white == 100 } else { white > before }
    before = white
  }
}

// The size of someone's shirt or dress, which doesn't depend on their pose or where they stand.
fn shirt_size(person: Person, lap: Lap) -> F64 {
  shapes = stage.piece_of(:person(person), lap, 0).shapes.value
  largest_area(shapes.filter(shape => shape.color == person.color))
}

test "every child is bigger at their next party, and no grown-up changes size" {
  person = each(Person.all)
  subject = Subject.person(person)
  for lap in subject.latest()..subject.beginning() {
    // On the balcony, Ida is drawn from behind and from much nearer.
    if person == :ida and lap + 1 == 7 { continue }
    younger = shirt_size(person, lap + 1)
    if subject.age(lap + 1) < 18 {
      expect younger * 1.5 < shirt_size(person, lap)
    } else {
      expect younger > 0 and younger.is_near(shirt_size(person, subject.latest()), 1e-6)
    }
  }
}

test "only the old wear glasses, and nobody stops needing them" {
  subject = Subject.person(each(Person.all))
  var wore_them = false
  for lap in reverse subject.latest()..=subject.beginning() {
    wears_them = not colored(subject, lap, "#ffffffb8").is_empty()
    expect if wears_them { subject.age(lap) > 60 } else { subject.age(lap) < 80 and not wore_them }
    wore_them = wears_them
  }
}

test "once it's made, nothing loses a window, a leaf, a flag or any other part as it ages" {
  // The ground is left out, since its daisies get trodden down and its track gets paved.
  subject = each(cast.subjects.filter(it => it is not :person(_) and not stage.is_ground(it)))
  for lap in 1..subject.beginning() {
    // The cups that Ida pours aren't part of the teapot, so go by the party before that one.
    has_cups = subject == :thing(:teapot) and lap == drawn.when(:person(:ida), "pours two cups")
    (younger, older) =
      (shapes_of(subject, if has_cups { lap + 1 } else { lap }), shapes_of(subject, lap - 1))
    expect older.size >= younger.size

    // Parts are told apart by their colors, which doesn't work across a coat of paint.
    if subject == :thing(:bench) and lap - 1 == drawn.when(subject, "Repainted") { continue }
    for color in Set.of(younger.map(shape => shape.color)) {
      expect older.count(shape => shape.color == color)
        >= younger.count(shape => shape.color == color)
    }
  }
}

// How far a building reaches from its door, leaving out the shed's first roof, far up in the sky.
fn reach(building: Building, lap: Lap) -> F64 {
  var farthest = 0.0
  for shape in stage.piece_of(:building(building), lap, 0).shapes.value {
    if building != :workshop or shape.reach() < 300 { farthest = max(farthest, shape.reach()) }
  }

  farthest
}

test "a building is bare timber at its first party, and is taller whenever it gains a floor" {
  building = each(Building.all)
  subject = Subject.building(building)
  for lap in 0..=subject.beginning() {
    has_braces = not colored(subject, lap, "#b97c4e").is_empty()
    expect has_braces == (lap == subject.beginning())
  }

  for lap in 1..subject.beginning() {
    gains_floor =
      growth.floors(building, subject.age(lap - 1)) > growth.floors(building, subject.age(lap))
    rise = reach(building, lap - 1) - reach(building, lap)
    expect if gains_floor { rise > 30 } else { rise == 0 }
  }
}

test "a house has no ivy until it's fifty, and more at each party from then on" {
  house = Subject.building(each(Building.all.filter(building => building != :lighthouse)))
  var before = 0
  for lap in reverse 0..=house.beginning() {
    leaves = colored(house, lap, colors.leaf).size
    expect if house.age(lap) < 50 { leaves == 0 } else { leaves > before }
    before = leaves
  }
}

test "the trees and the tortoise are taller at every party" {
  subject = Subject.thing(each(:tree, :orchard, :tortoise))
  for lap in 0..subject.beginning() {
    expect height_of(shapes_of(subject, lap)) > height_of(shapes_of(subject, lap + 1))
  }
}

test "the great tree is taller than your house tonight, and a sapling shorter than Wilf in 1957" {
  expect height_of(shapes_of(:thing(:tree), 0)) > height_of(shapes_of(:building(:home), 0))
  expect height_of(shapes_of(:thing(:tree), 7)) < height_of(shapes_of(:person(:wilf), 7))
}

test "the meadow only ever loses daisies, and the street never narrows" {
  lap: Lap = each(0..last_lap)
  (meadow, street) = (Subject.thing(:meadow), Subject.thing(:street))
  (now, before) = (shapes_of(meadow, lap), shapes_of(meadow, lap + 1))
  expect now == before[..now.size] and before[now.size..].all(shape => shape.size < 40)
  expect largest_area(shapes_of(street, lap)) >= largest_area(shapes_of(street, lap + 1))
}
