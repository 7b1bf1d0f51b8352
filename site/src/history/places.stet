// A place that can be linked to, and how it's written after the `#` of the page's address.
import ./cast { Subject, subjects }
import ./laps { Lap, last_lap, year_of }
import ./streamers { Tied }

// A close look needs someone to look at.
pub type Place {
  pub readonly lap: Lap,
  pub readonly tied: Tied,
  pub readonly is_looking_closer: Bool,
}
  claim not @is_looking_closer or not @tied.subjects.is_empty()

pub fn Place.new(lap: Lap, take tied: Tied, is_looking_closer: Bool = false) -> Place {
  Place { lap, is_looking_closer: is_looking_closer and not tied.subjects.is_empty(), tied }
}

// What the plain address means.
pub const tonight = Place(0, Tied())

fn name_of(subject: Subject) -> Text {
  title = subject.title()
  (title.strip_prefix("The ") else title).lower_ascii().replace("'", "").replace(" ", "-")
}

pub fn Place.fragment(self) -> Text {
  if self == tonight { return "" }
  if @tied.subjects.is_empty() { return "{year_of(@lap)}" }
  names = @tied.subjects.map(name_of).join(",")
  if @is_looking_closer { "{year_of(@lap)}/{names}/closer" } else { "{year_of(@lap)}/{names}" }
}

// This is none unless the fragment begins with a party's year.
pub fn Place.read(fragment: Str) -> Place? {
  claim never panics

  parts = fragment.split('/').list()
  lap = try party_in(try parts.first())

  // Tying them in turn counts a repeated name at its last place, and leaves the last three.
  var tied = Tied()
  for name in (parts.get(1) else "").split(',') {
    if subjects.first_where(subject => name_of(subject) == name) is some(named) { tied.tie(named) }
  }

  Place(lap, tied, is_looking_closer: parts.get(2) == "closer")
}

fn party_in(year: Str) -> Lap? {
  for lap in 0..=last_lap {
    if year == "{year_of(lap)}" { return lap }
  }

  none
}
