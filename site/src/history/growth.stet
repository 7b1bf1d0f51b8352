// How age shows. The drawings take their sizes from here, so nothing can grow backward.
import ./cast { Building }

pub type Age = Int where 0 <= it < 100
pub type Percent = Int where 0 <= it <= 100

pub fn is_baby(age: Int) -> Bool { age < 3 }

// A person's height, as a share of what it will be.
pub fn height(age: Age) -> Percent { min(36 + age * 7 / 2, 100) }

// How much of a person's hair has turned white.
pub fn whiteness(age: Age) -> Percent { ((age - 40) * 3).clamp(0, 100) }

// An apple tree's height, as a share of the great tree's tonight.
pub fn tree_height(age: Age) -> Percent { min(min(age * 2, 20 + age), 100) }

// A building is only a frame at its first party, and some gain a floor as their families grow.
pub table floors(building: Building, age: Age) -> Int {
  :home        | _       => 3
  :lighthouse  | 0..=9   => 2
  :lighthouse  | 10..=29 => 3
  :lighthouse  | _       => 4
  :bakery      | 0..=19  => 1
  :bakery      | 20..=49 => 2
  :bakery      | _       => 3
  :surgery     | 0..=19  => 1
  :surgery     | _       => 2
  :quiet_house | 0..=19  => 1
  :quiet_house | 20..=29 => 2
  :quiet_house | _       => 3
  :dance_hall  | 0..=19  => 1
  :dance_hall  | _       => 2
  :workshop    | _       => 1
}

pub proof fn everything_ages_in_order(building: Building, younger: Age, older: Age) {
  require younger <= older

  claim height(younger) <= height(older)
  claim whiteness(younger) <= whiteness(older)
  claim 1 <= floors(building, younger) <= floors(building, older)
  claim if younger < older <= 80 { tree_height(younger) < tree_height(older) }
}

expect height(10) == 71 and height(20) == 100
expect whiteness(30) == 0 and whiteness(60) == 60 and whiteness(80) == 100
expect tree_height(10) == 20 and tree_height(80) == 100
