// Each streamer leads to a real beginning. parts.stet proves that of the casting, and these test
// that it's there to be seen.
import ../drawn { colored, gap_between, hands_of, middle_of, shapes_of }
import ../history/cast { Person, Subject, present_at }
import ../history/laps { Lap, last_lap, year_of }
import ./cakes { chocolate, lemon }
import ./parts
import ./looks
import ./stage
import ./colors

fn with_suitcases(lap: Lap) -> Text {
  carriers = present_at(lap).filter(subject => not colored(subject, lap, "#b5673c").is_empty())
  carriers.map(subject => subject.title()).join(", ")
}

test with_suitcases {
  0 => "Noor"
  1 => ""
  2 => ""
  3 => "Yuki"
  4 => "Sam, Priya"
  5 => "Mr Grimsby, Lola, Mateo"
  6 => "Otto, Doctor Abena, Captain Ferro"
  7 => "Bruno, Mabel, Zofia"
  8 => ""
}

test "everyone is first seen in someone's arms, or with a suitcase, or at the picnic" {
  person = each(Person.all)
  lap = Subject.person(person).beginning()
  if parts.part_of(person, lap) is some(:in_arms_of(parent)) {
    arms = colored(:person(parent), lap, looks.look_of(parent).skin)

    // This is measured from the middle of the baby, whose body is up to 26 across.
    expect gap_between(colored(:person(person), lap, person.color), arms) < 13

    // The baby isn't hidden behind whoever holds it.
    expect stage.piece_of(:person(person), lap, 0).row > stage.piece_of(:person(parent), lap, 0).row
  } else {
    expect with_suitcases(lap).contains(person.title) or lap == last_lap
  }
}

test "you begin as a baby with your head at the eyepiece, and it's there at every party since" {
  lap: Lap = each(0..last_lap)
  ears = colored(:person(:you), lap, colors.mix(looks.look_of(:you).skin, "#ff5a5a", 0.4))
  eyepiece = colored(:thing(:telescope), lap, "#f5b942")[..1]
  expect gap_between(ears, eyepiece) < 15
}

test "where Otto's streamer ends, two cakes collide in the air between him and Mabel" {
  lap = Subject.person(:otto).beginning()
  expect year_of(lap) == 1967 and Subject.thing(:cake).beginning() == lap
  (hers, his) = (colored(:thing(:cake), lap, lemon), colored(:thing(:cake), lap, chocolate))
  her_tiers = hers.filter(shape => shape.form is :polygon(_))
  his_tiers = his.filter(shape => shape.form is :polygon(_))
  expect gap_between(her_tiers, his_tiers) < 10

  // There are crumbs flying from both.
  expect her_tiers.size < hers.size and his_tiers.size < his.size

  // Each has only just left its carrier's hands, and is above their head.
  for (person, own, other) in [
    (Person.mabel, her_tiers, his_tiers),
    (Person.otto, his_tiers, her_tiers),
  ] {
    hands = hands_of(person, lap)
    expect gap_between(own, hands) < min(25.0, gap_between(other, hands))
    expect middle_of(own).y < drawn.top_of(shapes_of(:person(person), lap))
  }

  // They're falling over backward, away from each other.
  expect lean(:mabel, lap) < -15 and lean(:otto, lap) > 15
}

// How far to the right of their shoes someone's face is.
fn lean(person: Person, lap: Lap) -> F64 {
  shoes = colored(:person(person), lap, colors.ink).filter(shape => shape.form is :oval(_, _, _))
  cheek = colored(:person(person), lap, "#ff5a6e55")
  middle_of(cheek).x - middle_of(shoes[..2]).x
}

test "the last lap is a meadow with no paving, where your parents sit on one blanket" {
  blanket = shapes_of(:thing(:bunting), last_lap)
  for parent in [Person.ida, :wilf] {
    expect gap_between(colored(:person(parent), last_lap, parent.color), blanket) < 25
  }

  expect drawn.height_of(blanket) < 200
  expect drawn.largest_area(shapes_of(:thing(:street), last_lap)) == 0
}
