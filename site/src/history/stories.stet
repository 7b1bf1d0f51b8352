// The words that go with the history, and the proof that they leave no part of it out.
import ./cast { Subject }
import ./landmarks
import ./laps { Lap, year_of }
import ./lives

pub fn line(subject: Subject, lap: Lap) -> Str? {
  claim (result is not none) == subject.is_at(lap)

  match subject {
    :person(person) => lives.line(person, year_of(lap))
    :building(building) => landmarks.building_line(building, year_of(lap))
    :thing(thing) => landmarks.thing_line(thing, year_of(lap))
  }
}

pub fn age_in_words(subject: Subject, lap: Lap) -> Text {
  age = subject.age(lap)
  if lap < subject.latest() { return "died in {subject.until()}" }
  if subject is :person(_) and age < 0 { return "not born yet" }
  if lap > subject.beginning() { return "not here yet" }
  if subject is :person(_) {
    return if age == 0 { "newborn" } else { "aged {age}" }
  }

  if age == 0 { "brand new" } else { "{age} years on" }
}

expect age_in_words(:person(:ida), 1) == "died in 2011"
  and age_in_words(:person(:ida), 2) == "aged 81"

expect age_in_words(:person(:you), 7) == "newborn"
  and age_in_words(:person(:you), 8) == "not born yet"

expect age_in_words(:person(:otto), 7) == "not here yet"

expect age_in_words(:thing(:bench), 5) == "brand new"
  and age_in_words(:thing(:bench), 0) == "50 years on"

pub table night_title(lap: Lap) -> Str {
  0 => "Tonight"
  1 => "The night Mr Grimsby danced"
  2 => "The night of the quiet fireworks"
  3 => "The night of the kite"
  4 => "The night somebody waved"
  5 => "The night the Sea was opened"
  6 => "The night of the cakes"
  7 => "Your first look"
  8 => "A meadow, with one picnic"
}

pub table night_caption(lap: Lap) -> Str {
  0 => "Light takes ten years to go round this world. So your telescope shows the back of your own head, at the party ten years ago."
  1 => "The same street and the same party. That head is yours, and it's looking at another."
  2 => "There are two new babies, and your mother is pouring the tea."
  3 => "The fiddle changes hands, and your parents have one more waltz."
  4 => "The ferry is in. You really ought to look round."
  5 => "Two dancers have arrived, and a man who was promised peace and quiet."
  6 => "Two people are in a hurry, and neither can see over the icing."
  7 => "There's a sapling, half a house, and a baby held up to the eyepiece."
  8 => "This is the oldest light there is. Nobody is at a telescope, but somebody is waving."
}

// The stories that run into each other, so that one streamer can suggest the next.
const tangles: List<List<Subject>> = [
  [:person(:mabel), :person(:otto), :thing(:cake), :thing(:bench)],
  [:person(:you), :person(:sam), :thing(:telescope)],
  [:person(:you), :person(:ida)],
  [:person(:ida), :person(:wilf)],
  [:person(:ida), :thing(:bunting), :thing(:teapot)],
  [:person(:wilf), :thing(:tree), :thing(:moon)],
  [:person(:wren), :person(:dot), :person(:bea)],
  [:person(:clem), :person(:yuki), :person(:pip)],
  [:person(:pip), :person(:noor)],
  [:person(:bruno), :building(:bakery)],
  [:person(:zofia), :person(:kofi), :person(:esi), :thing(:fiddle)],
  [:person(:grimsby), :person(:abena), :building(:quiet_house), :building(:surgery)],
  [:person(:captain), :building(:lighthouse), :thing(:pond), :thing(:ferry)],
  [:person(:lola), :person(:mateo), :building(:dance_hall)],
  [:person(:priya), :thing(:fireworks), :building(:workshop)],
  [:person(:ravi), :thing(:kite)],
  [:thing(:tree), :thing(:orchard)],
  [:building(:home), :thing(:trestle)],
  [:thing(:street), :thing(:meadow), :thing(:tortoise)],
]

pub fn tangled_with(subject: Subject) -> List<Subject> {
  tangles
    .filter(tangle => tangle.has(subject))
    .flat_map(tangle => tangle.filter(other => other != subject))
}

expect tangled_with(:person(:pip)) == [:person(:clem), :person(:yuki), :person(:noor)]

test "every story suggests a few others, and none twice" (subject: Subject) {
  others = tangled_with(subject)
  expect 1 <= others.size <= 4 and Set.of(others).size == others.size
}
