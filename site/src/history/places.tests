fn place(lap: Lap, chosen: [Subject], is_looking_closer: Bool = false) -> Place {
  var tied = Tied()
  for subject in chosen { tied.tie(subject) }
  Place(lap, tied, is_looking_closer: is_looking_closer)
}

fn corrected(fragment: Str) -> Text? { Place.read(fragment).map(found => found.fragment()) }

// Links that have been sent depend on these, so they're written out.
const spelled = """
  you ida wilf sam wren dot bruno mabel otto clementine yuki pip noor zofia doctor-abena kofi esi
  captain-ferro mr-grimsby lola mateo bea priya ravi
  your-house bakery doctors-house lighthouse mr-grimsbys-house dance-hall firework-shed
  great-tree telescope bunting teapot express-the-tortoise moon meadow street long-table fiddle
  collision-cake ferry bench sea orchard fireworks red-kite
  """

test "all 48 go by the names on their cards" {
  expect subjects.size == 48 and subjects.map(name_of).join(" ") == spelled.words().list().join(" ")
}

test "an address has the year, the streamers from the oldest, and the close look" {
  couple: List<Subject> = [:person(:mabel), :person(:otto)]
  expect place(6, couple, is_looking_closer: true).fragment() == "1967/mabel,otto/closer"
  expect place(0, couple).fragment() == "2027/mabel,otto"
  expect place(6, []).fragment() == "1967" and place(0, []).fragment() == ""
}

test "each name's address reads back at every party, alone or beside others" {
  for subject in subjects {
    for lap in 0..=last_lap {
      for here in [
        place(lap, [subject]),
        place(lap, [subject], is_looking_closer: true),
        place(lap, [:thing(:moon), subject, :person(:otto)], is_looking_closer: true),
      ] {
        expect Place.read(here.fragment()) == here
      }
    }
  }
}

test "any place's address reads back" (lap: Lap, chosen: List<Subject>, is_looking_closer: Bool) {
  here = place(lap, chosen, is_looking_closer: is_looking_closer)
  expect (Place.read(here.fragment()) else tonight) == here
}

test "a mistyped address is corrected" {
  for (typed, meant) in [
    ("1957/moon,nobody,otto,ida,moon,express-the-tortoise", "1957/ida,moon,express-the-tortoise"),
    ("1957/otto,ida,moon,sea,otto", "1957/moon,sea,otto"),
    ("1957/otto,ida,moon,moon,nobody,,", "1957/otto,ida,moon"),
    ("1947/dot/closer", "1947/dot/closer"),
    ("1977/nobody/closer", "1977"),
    ("1977//closer", "1977"),
    ("1977/closer", "1977"),
    ("1977/", "1977"),
    ("1977/Otto,the-moon,clem,pond,%", "1977"),
    ("1977/otto/close", "1977/otto"),
    ("1977/otto/mabel/closer", "1977/otto"),
    ("1977/otto/closer/", "1977/otto/closer"),
    ("2027", ""),
  ] {
    expect (typed, corrected(typed)) == (typed, some(meant))
  }
}

test "an address that doesn't begin with a party's year names no place" {
  for typed in [
    "", "/", "%", "banana", "1962/otto", "1937", "2037", "19670", "01967", "+1967", " 1967",
    "1967x", "/1967", "otto/1967", "99999999999999999999", "١٩٦٧",
  ] {
    expect (typed, Place.read(typed)) == (typed, none)
  }
}

type Typed = known(Subject) | again(u8) | unknown(Text)

test "of the known names, each at its last place, the last three are tied" (typed: List<Typed>) {
  var words = List<Text>()
  for entry in typed {
    words.push(match entry {
      :known(subject) => name_of(subject)
      :again(at) => words.get(Int(at) % max(words.size, 1)) else ""
      :unknown(text) => text.replace("/", "?").replace(",", "?")
    })
  }

  var kept = List<Text>()
  for word in reverse words {
    is_known = spelled.words().list().has(word)
    if is_known and not kept.has(word) and kept.size < 3 { kept.insert(0, word) }
  }

  meant = if kept.is_empty() { "1987" } else { "1987/{kept.join(",")}/closer" }
  expect corrected("1987/{words.join(",")}/closer") == meant
}

test "a corrected address needs no more correcting" (start: Text, rest: Text) {
  found = Place.read(each(start, "1967/", "2027/otto,", "1947/moon/") + rest) else tonight
  expect (Place.read(found.fragment()) else tonight) == found
}
