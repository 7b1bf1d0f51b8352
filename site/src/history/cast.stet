// Everyone and everything in the street, and the years that each was there. The pictures, the
// stories and the streamers all go by these tables, which is what makes them one history.
import ./laps { Lap, Year, last_lap, this_year, year_of, years_per_lap }

// `since` is the year that someone was born here, or came here from another world.
pub table Person | title: Str      | born: Year | since: Year | died: Year? | color: Literal {
  you            | "You"           | 1957       | 1957        | none        | "#ffc233"
  ida            | "Ida"           | 1926       | 1947        | 2011        | "#f0484f"
  wilf           | "Wilf"          | 1924       | 1947        | 1999        | "#3fa66b"
  sam            | "Sam"           | 1956       | 1987        | none        | "#22b8b0"
  wren           | "Wren"          | 1996       | 1996        | none        | "#ff8a3d"
  dot            | "Dot"           | 2026       | 2026        | none        | "#ffe27a"
  bruno          | "Bruno"         | 1915       | 1957        | 1991        | "#e9eef7"
  mabel          | "Mabel"         | 1946       | 1957        | none        | "#ff5fa2"
  otto           | "Otto"          | 1945       | 1967        | none        | "#3f9bff"
  clem           | "Clementine"    | 1976       | 1976        | none        | "#ff9f1c"
  yuki           | "Yuki"          | 1975       | 1997        | none        | "#8f7bff"
  pip            | "Pip"           | 2006       | 2006        | none        | "#7ccb3c"
  noor           | "Noor"          | 2005       | 2027        | none        | "#d95fe0"
  zofia          | "Zofia"         | 1920       | 1957        | 2003        | "#a865d9"
  abena          | "Doctor Abena"  | 1938       | 1967        | none        | "#19c08a"
  kofi           | "Kofi"          | 1967       | 1967        | none        | "#f56a3c"
  esi            | "Esi"           | 2006       | 2006        | none        | "#4fd0f0"
  captain        | "Captain Ferro" | 1930       | 1967        | 2014        | "#4a72e0"
  grimsby        | "Mr Grimsby"    | 1935       | 1977        | none        | "#8d93ad"
  lola           | "Lola"          | 1955       | 1977        | none        | "#ee2f5b"
  mateo          | "Mateo"         | 1953       | 1977        | none        | "#5fc4e8"
  bea            | "Bea"           | 1996       | 1996        | none        | "#ff8fc7"
  priya          | "Priya"         | 1966       | 1987        | none        | "#c84bc0"
  ravi           | "Ravi"          | 1987       | 1987        | none        | "#2fb2e8"
}

pub table Building | title: Str           | since: Year | color: Literal {
  home             | "Your house"         | 1957        | "#ff7d66"
  bakery           | "The bakery"         | 1957        | "#ffcf4d"
  surgery          | "The doctor's house" | 1967        | "#45d1b0"
  lighthouse       | "The lighthouse"     | 1967        | "#fff3e0"
  quiet_house      | "Mr Grimsby's house" | 1977        | "#93a5f0"
  dance_hall       | "The dance hall"     | 1987        | "#ff86b8"
  workshop         | "The firework shed"  | 1997        | "#c58cff"
}

pub table Thing | title: Str             | since: Year | color: Literal {
  tree          | "The great tree"       | 1947        | "#8fe05a"
  telescope     | "The telescope"        | 1947        | "#f5b942"
  bunting       | "The bunting"          | 1947        | "#ff6262"
  teapot        | "The teapot"           | 1947        | "#4aa8ff"
  tortoise      | "Express the tortoise" | 1947        | "#c2d94c"
  moon          | "The moon"             | 1947        | "#ffe9a8"
  meadow        | "The meadow"           | 1947        | "#5fe0a0"
  street        | "The street"           | 1947        | "#ff9d6b"
  trestle       | "The long table"       | 1957        | "#7fd6ff"
  fiddle        | "The fiddle"           | 1957        | "#ee8a3a"
  cake          | "The Collision Cake"   | 1967        | "#ff9ecb"
  ferry         | "The ferry"            | 1967        | "#ff7a59"
  bench         | "The bench"            | 1977        | "#35c4b5"
  pond          | "The Sea"              | 1977        | "#58c8f5"
  orchard       | "The orchard"          | 1977        | "#a5e35f"
  fireworks     | "The fireworks"        | 1987        | "#ff8cf0"
  kite          | "The red kite"         | 1997        | "#ff4141"
}

// Anyone or anything that can be clicked and followed.
pub type Subject = person(Person) | building(Building) | thing(Thing)

pub const subjects: List<Subject> = Person.all.map(person => Subject.person(person))
  + Building.all.map(building => Subject.building(building))
  + Thing.all.map(thing => Subject.thing(thing))

pub fn Subject.title(self) -> Str {
  match self {
    :person(person) => person.title
    :building(building) => building.title
    :thing(thing) => thing.title
  }
}

pub fn Subject.color(self) -> Literal {
  match self {
    :person(person) => person.color
    :building(building) => building.color
    :thing(thing) => thing.color
  }
}

pub fn Subject.since(self) -> Year {
  match self {
    :person(person) => person.since
    :building(building) => building.since
    :thing(thing) => thing.since
  }
}

pub fn Subject.until(self) -> Year {
  if self is :person(person) { person.died else this_year } else { this_year }
}

pub fn Subject.is_at(self, lap: Lap) -> Bool { @since() <= year_of(lap) <= @until() }

pub fn Subject.age(self, lap: Lap) -> Int {
  claim if @is_at(lap) { 0 <= result < 100 }

  year_of(lap) - (if self is :person(person) { person.born } else { @since() })
}

// The lap of its first party.
pub fn Subject.beginning(self) -> Lap {
  claim @is_at(result)
  claim self is :person(_) or @age(result) == 0
  claim every lap: Lap {
    if lap > result { not @is_at(lap) }
  }

  (this_year - @since()) / years_per_lap
}

// The lap of its most recent party.
pub fn Subject.latest(self) -> Lap {
  claim @is_at(result)
  claim every lap: Lap {
    if lap < result { not @is_at(lap) }
  }

  (this_year - @until()).ceil_div(years_per_lap)
}

pub fn present_at(lap: Lap) -> List<Subject> {
  claim every subject: Subject { result.has(subject) == subject.is_at(lap) }

  subjects.filter(subject => subject.is_at(lap))
}

pub proof fn each_lap_is_ten_years_younger(subject: Subject, lap: Lap, next: Lap) {
  claim if next == lap + 1 { subject.age(next) == subject.age(lap) - 10 }
}

pub proof fn nothing_vanishes_and_returns(subject: Subject, late: Lap, between: Lap, early: Lap) {
  claim if late <= between <= early and subject.is_at(late) and subject.is_at(early) {
    subject.is_at(between)
  }
}

// The last lap has no buildings, and only the two people who came for a picnic.
claim every building: Building { not Subject.building(building).is_at(last_lap) }

claim every person: Person {
  Subject.person(person).is_at(last_lap) == (person == :ida or person == :wilf)
}
