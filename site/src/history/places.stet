// A place that can be linked to, and how it's written after the `#` of the page's address.
import ./cast { Subject, subjects }
import ./laps { Lap, last_lap, year_of }
import ./streamers { Tied }

// A close look needs someone to look at.
pub type Place {
  pub readonly lap: Lap,
  pub readonly tied: Tied,
  pub readonly is_looking_closer: Bool,
}
  claim not @is_looking_closer or not @tied.subjects.is_empty()

pub fn Place.new(lap: Lap, take tied: Tied, is_looking_closer: Bool = false) -> Place {
  Place { lap, is_looking_closer: is_looking_closer and not tied.subjects.is_empty(), tied }
}

// What the plain address means.
pub const tonight = Place(0, Tied())

// These are in the order of `subjects`.
const names: List<Text> = subjects.map(subject => {
  title = subject.title()
  (title.strip_prefix("The ") else title).lower_ascii().replace("'", "").replace(" ", "-")
})

fn name_of(subject: Subject) -> Str {
  // No two share a name, and no name could be taken for two.
  claim named(result) == subject
  claim not result.bytes.has(',') and not result.bytes.has('/')

  names[subjects.find(subject) else panic("everyone is listed")]
}

fn list_names(tied: Tied) -> Text { tied.subjects.map(name_of).join(",") }

pub fn Place.fragment(self) -> Text {
  claim result.is_empty() == (@lap == 0 and @tied.subjects.is_empty())

  if self == tonight { return "" }
  if @tied.subjects.is_empty() { return "{year_of(@lap)}" }
  listed = list_names(@tied)
  if @is_looking_closer { "{year_of(@lap)}/{listed}/closer" } else { "{year_of(@lap)}/{listed}" }
}

// This is none unless the fragment begins with a party's year.
pub fn Place.read(fragment: Str) -> Place? {
  claim never panics

  parts = fragment.split('/').list()
  lap = try party_in(try parts.first())
  Place(lap, tied_in(parts.get(1) else ""), is_looking_closer: parts.get(2) == "closer")
}

fn party_in(year: Str) -> Lap? {
  claim every lap: Lap { (result == lap) == (year == "{year_of(lap)}") }

  for lap in 0..=last_lap {
    if year == "{year_of(lap)}" { return lap }
  }

  none
}

fn named(name: Str) -> Subject? { subjects[try names.find(name)] }

fn tied_in(listed: Str) -> Tied { tie_in_turn(listed.split(',').list().filter_map(named)) }

// This counts a repeated name at its last place, and leaves the last three.
fn tie_in_turn(chosen: [Subject]) -> Tied {
  var tied = Tied()
  for subject in chosen { tied.tie(subject) }
  tied
}

proof fn tying_again_changes_nothing(tied: Tied) { claim tie_in_turn(tied.subjects) == tied }

// An address that's copied opens on the same year, streamers, card and close look.
pub proof fn an_address_reads_back(place: Place) {
  claim (Place.read(place.fragment()) else tonight) == place

  spec year = "{year_of(place.lap)}"
  prove not year.bytes.has('/')
  prove party_in(year) == place.lap
  if place.tied.subjects.is_empty() {
    prove year.bytes.parts('/') == [year.bytes]
    prove tied_in("") == place.tied
  } else {
    tying_again_changes_nothing(place.tied)
    spec listed = list_names(place.tied)
    prove listed.bytes.parts(',') == place.tied.subjects.map(subject => name_of(subject).bytes)
    prove listed.split(',').list().filter_map(named) == place.tied.subjects
    prove tied_in(listed) == place.tied
    prove not listed.bytes.has('/')
    if place.is_looking_closer {
      prove place.fragment().bytes.parts('/') == [year.bytes, listed.bytes, "closer".bytes]
    } else {
      prove place.fragment().bytes.parts('/') == [year.bytes, listed.bytes]
    }
  }
}
