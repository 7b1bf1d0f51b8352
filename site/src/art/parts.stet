// Where everyone is at each party, and what they're doing.
import ../history/cast { Person, Subject }
import ../history/growth { is_baby }
import ../history/laps { Lap, last_lap, year_of }
import ./piece { Facing }

pub type Pose =
  | stand
  | wave
  | pour_and_wave
  | clap
  | gasp
  | sulk
  | cradle
  | reach
  | climb
  | dance
  | waltz
  | run
  | fiddle
  | drum
  | sit
  | sit_and_wave
  | sit_and_throw
  | carry_sponge
  | carry_jelly
  | tumble

pub type Part = at(x: F64, y: F64, facing: Facing, pose: Pose) | in_arms_of(Person) | on_balcony

pub fn part_of(person: Person, lap: Lap) -> Part? {
  claim (result is not none) == Subject.person(person).is_at(lap)

  casting(year_of(lap), person)
}

// Someone who came from another world still has their suitcase at their first party.
pub fn has_luggage(person: Person, lap: Lap) -> Bool {
  person.born < person.since and person.since == year_of(lap) and lap != last_lap
}

pub proof fn every_life_starts_with_a_real_beginning(person: Person) {
  spec lap = Subject.person(person).beginning()
  claim part_of(person, lap) is some(:in_arms_of(_)) or has_luggage(person, lap) or lap == last_lap
}

pub proof fn babies_are_held_by_grown_ups_who_are_there(person: Person, lap: Lap) {
  require Subject.person(person).is_at(lap)

  claim is_baby(Subject.person(person).age(lap)) == (part_of(person, lap) is some(:in_arms_of(_)))
  claim if part_of(person, lap) is some(:in_arms_of(parent)) {
    Subject.person(parent).age(lap) >= 20
      and part_of(parent, lap) is some(:at(_, _, _, :cradle) | :on_balcony)
  }
}

// The old couple are together tonight, and Otto's streamer ends on the night that they collided.
claim Subject.person(:mabel).is_at(0) and Subject.person(:otto).is_at(0)

claim every person in [Person.mabel, :otto] {
  part_of(person, Subject.person(:otto).beginning()) is some(:at(_, _, _, :tumble))
}

table casting(year: Int, person: Person) -> Part? {
  1947 | :ida     => :at(-82, 358, :right, :sit_and_wave)
  1947 | :wilf    => :at(88, 355, :left, :sit_and_throw)
  1957 | :you     => :in_arms_of(:ida)
  1957 | :ida     => :on_balcony
  1957 | :wilf    => :at(-105, 318, :left, :wave)
  1957 | :zofia   => :at(20, 275, :right, :fiddle)
  1957 | :bruno   => :at(-205, 425, :right, :stand)
  1957 | :mabel   => :at(-50, 455, :right, :run)
  1967 | :you     => :on_balcony
  1967 | :zofia   => :at(15, 255, :right, :fiddle)
  1967 | :ida     => :at(108, 372, :left, :clap)
  1967 | :wilf    => :at(48, 345, :left, :gasp)
  1967 | :bruno   => :at(-222, 372, :right, :gasp)
  1967 | :mabel   => :at(-98, 478, :right, :tumble)
  1967 | :otto    => :at(-32, 478, :left, :tumble)
  1967 | :abena   => :at(165, 500, :left, :cradle)
  1967 | :kofi    => :in_arms_of(:abena)
  1967 | :captain => :at(-305, 478, :right, :wave)
  1977 | :you     => :on_balcony
  1977 | :zofia   => :at(15, 255, :right, :fiddle)
  1977 | :kofi    => :at(78, 266, :left, :drum)
  1977 | :ida     => :at(42, 372, :right, :waltz)
  1977 | :wilf    => :at(88, 372, :left, :waltz)
  1977 | :bruno   => :at(-225, 400, :right, :clap)
  1977 | :mabel   => :at(-105, 475, :right, :cradle)
  1977 | :clem    => :in_arms_of(:mabel)
  1977 | :otto    => :at(-38, 475, :left, :stand)
  1977 | :captain => :at(-315, 468, :left, :wave)
  1977 | :lola    => :at(-75, 305, :right, :dance)
  1977 | :mateo   => :at(-125, 292, :right, :dance)
  1977 | :abena   => :at(150, 498, :right, :wave)
  1977 | :grimsby => :at(235, 500, :left, :sulk)
  1987 | :you     => :on_balcony
  1987 | :zofia   => :at(15, 255, :right, :fiddle)
  1987 | :kofi    => :at(78, 266, :left, :drum)
  1987 | :sam     => :at(-100, 298, :left, :wave)
  1987 | :ida     => :at(-165, 335, :right, :clap)
  1987 | :wilf    => :at(168, 305, :right, :reach)
  1987 | :bruno   => :at(-245, 405, :right, :stand)
  1987 | :mabel   => :at(-88, 441, :right, :sit)
  1987 | :otto    => :at(-42, 441, :left, :sit)
  1987 | :clem    => :at(128, 425, :left, :wave)
  1987 | :captain => :at(-315, 478, :right, :stand)
  1987 | :lola    => :at(12, 362, :right, :waltz)
  1987 | :mateo   => :at(57, 362, :left, :waltz)
  1987 | :abena   => :at(195, 502, :right, :wave)
  1987 | :grimsby => :at(280, 502, :right, :sulk)
  1987 | :priya   => :at(50, 495, :left, :cradle)
  1987 | :ravi    => :in_arms_of(:priya)
  1997 | :you     => :on_balcony
  1997 | :kofi    => :at(15, 255, :right, :fiddle)
  1997 | :sam     => :at(-100, 298, :right, :cradle)
  1997 | :wren    => :in_arms_of(:sam)
  1997 | :ravi    => :at(178, 305, :right, :reach)
  1997 | :priya   => :at(122, 310, :right, :gasp)
  1997 | :captain => :at(68, 345, :right, :wave)
  1997 | :zofia   => :at(-62, 441, :right, :sit)
  1997 | :ida     => :at(45, 490, :right, :waltz)
  1997 | :wilf    => :at(98, 490, :left, :waltz)
  1997 | :mabel   => :at(-218, 378, :right, :waltz)
  1997 | :otto    => :at(-172, 378, :left, :waltz)
  1997 | :clem    => :at(-205, 498, :left, :gasp)
  1997 | :yuki    => :at(-280, 495, :right, :stand)
  1997 | :lola    => :at(-42, 335, :right, :cradle)
  1997 | :bea     => :in_arms_of(:lola)
  1997 | :mateo   => :at(14, 368, :left, :dance)
  1997 | :abena   => :at(195, 502, :right, :wave)
  1997 | :grimsby => :at(280, 502, :right, :sulk)
  2007 | :you     => :on_balcony
  2007 | :kofi    => :at(15, 255, :right, :fiddle)
  2007 | :priya   => :at(76, 270, :left, :cradle)
  2007 | :esi     => :in_arms_of(:priya)
  2007 | :sam     => :at(-100, 298, :left, :wave)
  2007 | :ravi    => :at(178, 305, :right, :reach)
  2007 | :ida     => :at(168, 388, :right, :pour_and_wave)
  2007 | :captain => :at(-62, 441, :right, :sit)
  2007 | :mabel   => :at(-218, 378, :right, :waltz)
  2007 | :otto    => :at(-172, 378, :left, :waltz)
  2007 | :clem    => :at(-205, 498, :left, :cradle)
  2007 | :pip     => :in_arms_of(:clem)
  2007 | :yuki    => :at(-280, 495, :right, :clap)
  2007 | :lola    => :at(0, 358, :right, :waltz)
  2007 | :mateo   => :at(45, 358, :left, :waltz)
  2007 | :wren    => :at(100, 498, :right, :run)
  2007 | :bea     => :at(30, 492, :right, :run)
  2007 | :abena   => :at(195, 502, :left, :stand)
  2007 | :grimsby => :at(280, 502, :left, :sulk)
  2017 | :you     => :on_balcony
  2017 | :kofi    => :at(15, 255, :right, :fiddle)
  2017 | :esi     => :at(72, 266, :left, :drum)
  2017 | :priya   => :at(-42, 268, :right, :clap)
  2017 | :sam     => :at(-135, 318, :right, :dance)
  2017 | :wren    => :at(-78, 325, :left, :dance)
  2017 | :ravi    => :at(192, 305, :right, :climb)
  2017 | :mabel   => :at(-88, 441, :right, :sit)
  2017 | :otto    => :at(-42, 441, :left, :sit)
  2017 | :clem    => :at(-250, 400, :right, :waltz)
  2017 | :yuki    => :at(-203, 400, :left, :waltz)
  2017 | :pip     => :at(-235, 500, :right, :run)
  2017 | :lola    => :at(22, 362, :right, :waltz)
  2017 | :mateo   => :at(67, 362, :left, :waltz)
  2017 | :bea     => :at(305, 490, :left, :dance)
  2017 | :abena   => :at(62, 492, :right, :waltz)
  2017 | :grimsby => :at(115, 492, :left, :waltz)
  2027 | :you     => :on_balcony
  2027 | :kofi    => :at(15, 255, :right, :fiddle)
  2027 | :esi     => :at(72, 266, :left, :drum)
  2027 | :priya   => :at(118, 312, :left, :clap)
  2027 | :sam     => :at(-100, 298, :left, :wave)
  2027 | :wren    => :at(-160, 338, :right, :cradle)
  2027 | :dot     => :in_arms_of(:wren)
  2027 | :bea     => :at(-52, 330, :left, :dance)
  2027 | :ravi    => :at(192, 305, :right, :climb)
  2027 | :mabel   => :at(-88, 441, :right, :sit)
  2027 | :otto    => :at(-42, 441, :left, :sit)
  2027 | :clem    => :at(-198, 420, :right, :clap)
  2027 | :yuki    => :at(-255, 402, :right, :gasp)
  2027 | :lola    => :at(18, 368, :right, :waltz)
  2027 | :mateo   => :at(63, 368, :left, :waltz)
  2027 | :abena   => :at(-298, 502, :right, :waltz)
  2027 | :grimsby => :at(-245, 502, :left, :waltz)
  2027 | :pip     => :at(58, 498, :right, :carry_sponge)
  2027 | :noor    => :at(208, 500, :left, :carry_jelly)
  _    | _        => none
}
