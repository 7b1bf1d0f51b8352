// What the stories say of the people, set against the history and against what's drawn that year.
import ../art/cakes { chocolate, lemon }
import ../art/colors { timber }
import ../art/looks { look_of }
import ../art/parts { Pose, part_of }
import ../art/stage
import ../drawn { colored, gap_between, hands_of, height_of, middle_of, shapes_of, top_of, when }
import ./cast { Subject }
import ./laps { Lap, last_lap, year_of }
import ./stories

fn pose_when(person: Person, words: Str) -> Pose? {
  some(:at(_, _, _, pose)) = part_of(person, when(:person(person), words)) else return none
  pose
}

test pose_when {
  :wilf, "throws his apple core"          => :sit_and_throw
  :wren, "run round the world"            => :run
  :bea, "chasing Wren"                    => :run
  :pip, "his grandmother's speed"         => :run
  :bea, "dancing alone"                   => :dance
  :mateo, "dancing alone"                 => :dance
  :grimsby, "to complain about the noise" => :sulk
  :grimsby, "nobody has asked him"        => :sulk
  :abena, "She doesn't ask"               => :stand
}

test "those who are said to dance together are dancing, and are hand in hand" {
  (person, words, partner) = each(
    (Person.ida, "First on the floor", Person.wilf),
    (Person.wilf, "One more waltz", Person.ida),
    (Person.mabel, "They dance every year", Person.otto),
    (Person.sam, "Dancing with Wren", Person.wren),
    (Person.yuki, "dances with Clementine", Person.clem),
    (Person.grimsby, "Dancing.", Person.abena),
    (Person.abena, "one waltz a year", Person.grimsby),
    (Person.mateo, "does the dip", Person.lola),
  )
  lap = when(:person(person), words)
  for dancer in [person, partner] {
    expect part_of(dancer, lap) is some(:at(_, _, _, :waltz | :dance))
  }

  expect gap_between(hands_of(person, lap), hands_of(partner, lap)) < 15
}

test "those who are said to wave have a hand above their face" {
  (person, words) = each(
    (Person.ida, "So she waves"),
    (Person.ida, "and waves"),
    (Person.sam, "waving up"),
    (Person.sam, "the same wave"),
  )
  lap = when(:person(person), words)
  expect top_of(hands_of(person, lap)) < top_of(colored(:person(person), lap, "#ff5a6e55")) - 5
}

test "Sam waves from the same spot as forty years before" {
  sam = Subject.person(:sam)
  expect stage.piece_of(sam, when(sam, "The same spot"), 0).stance
    == stage.piece_of(sam, when(sam, "waving up"), 0).stance
}

test "those who are said to hold someone or something have a hand on it" {
  (person, words, held) = each(
    (Person.sam, "Holding Wren", Subject.person(:wren)),
    (Person.wren, "carry Dot", Subject.person(:dot)),
    (Person.clem, "Pip on her arm", Subject.person(:pip)),
    (Person.lola, "with Bea", Subject.person(:bea)),
    (Person.abena, "a bag, a baby", Subject.person(:kofi)),
    (Person.priya, "with a baby", Subject.person(:ravi)),
    (Person.otto, "He holds her hand", Subject.person(:mabel)),
    (Person.zofia, "and a fiddle", Subject.thing(:fiddle)),
    (Person.kofi, "first night on the fiddle", Subject.thing(:fiddle)),
    (Person.ida, "She pours two cups", Subject.thing(:teapot)),
  )
  lap = when(:person(person), words)
  expect gap_between(hands_of(person, lap), shapes_of(held, lap)) < 8
}

// How many shapes of a color someone has, when their story has these words.
fn count_when(person: Person, words: Str, color: Str) -> Int {
  colored(:person(person), when(:person(person), words), color).size
}

const drum_lacing = "#ffd23f"

test count_when {
  :you, "stand on a crate", "#b97c4e"             => 1
  :kofi, "He has a drum", drum_lacing             => 1
  :kofi, "Still on the drum", drum_lacing         => 1
  :kofi, "first night on the fiddle", drum_lacing => 0
  :esi, "found the drum", drum_lacing             => 1
  :esi, "Still on the drum", drum_lacing          => 1
  :pip, "a sponge", lemon                         => 6
  :noor, "a large jelly", "#e8305e"               => 1
  :bruno, "still wearing the hat", "#ffffff"      => 4
  :mateo, "in his hat", "#e8b33c"                 => 2
}

test "both of the old couple tell of the crash in the year that it's drawn, and later sit there" {
  crash = when(:person(:mabel), "three tiers of lemon sponge")
  expect crash == when(:person(:otto), "a chocolate cake")
  expect stories.night_title(crash) == "The night of the cakes"

  // A tier is drawn in two halves.
  for flavor in [lemon, chocolate] {
    expect colored(:thing(:cake), crash, flavor).count(shape => shape.form is :polygon(_)) == 6
  }

  later = when(:person(:mabel), "She sits where it happened")
  expect part_of(:mabel, later) is some(:at(_, _, _, :sit))
  seat = middle_of(shapes_of(:thing(:bench), later))
  expect (middle_of(shapes_of(:person(:mabel), later)) - seat).length() < 30
}

test "you grow your hair, go pink and find a thin patch, just when your story says" {
  you = Subject.person(:you)
  (long, pink) = (when(you, "grown your hair"), when(you, "gone pink"))

  // You can only find it once its light has come round, a lap after it's first there.
  first_thin = when(you, "found the thin patch") + 1
  for lap in 0..you.beginning() {
    expect lap == long or hair_length(lap) + 10 < hair_length(long)
    expect colored(you, lap, "#ff5f8a").size == (if lap == pink { 2 } else { 0 })
    scalp = colors.mix(look_of(:you).skin, your_hair(lap), 0.3)
    expect colored(you, lap, scalp).is_empty() == (lap > first_thin)
  }
}

fn your_hair(lap: Lap) -> Text { look_of(:you).hair_at(Subject.person(:you).age(lap)) }
fn hair_length(lap: Lap) -> F64 { height_of(colored(:person(:you), lap, your_hair(lap))) }

test "what you watch your parents do is what they're doing a lap further in" {
  you = Subject.person(:you)
  expect part_of(:wilf, when(you, "still see him dancing") + 1) is some(:at(_, _, _, :waltz))
  pouring = when(you, "watch your mother pour the tea") + 1
  expect pouring == when(:person(:ida), "She pours two cups")
  expect stories.night_caption(pouring).contains("your mother is pouring the tea")
  expect colored(:thing(:teapot), pouring, "#ffffff").size == 2
  expect colored(:thing(:teapot), when(:thing(:teapot), "forgot the cups"), "#ffffff").is_empty()
}

test "Ravi never reaches the kite, though he grows and gets a longer ladder" {
  ravi = Subject.person(:ravi)
  lost = when(ravi, "had the kite for six minutes")
  expect lost == Subject.thing(:kite).beginning()
  for lap in 0..lost {
    reach = top_of(hands_of(:ravi, lap))
    expect middle_of(shapes_of(:thing(:kite), lap)).y < reach < top_of(hands_of(:ravi, lap + 1))
  }

  ladders = ["the tree has grown too", "bought a ladder", "longer ladder"].map(words => {
    height_of(colored(ravi, when(ravi, words), timber))
  })

  expect ladders[0] == 0 and 0 < ladders[1] < ladders[2]
}

fn year_when(subject: Subject, words: Str) -> Int { year_of(when(subject, words)) }

test "the stories count the years as the history does" {
  crash = year_when(:thing(:cake), "in midair")
  (subject, words, years, since) = each(
    (Subject.person(:you), "Seventy", 70, Person.you.born),
    (Subject.person(:you), "gone eight years", 8, Subject.person(:wilf).until()),
    (Subject.person(:ida), "Fifty years on from the picnic", 50, year_of(last_lap)),
    (Subject.person(:mabel), "Twenty years on", 20, crash),
    (Subject.person(:otto), "Twenty years on", 20, crash),
    (Subject.person(:otto), "ten years ago", 10, crash),
    (Subject.person(:captain), "Twenty years without", 20, Person.captain.since),
    (Subject.person(:mateo), "Fifty years into", 50, Person.mateo.since),
    (Subject.building(:surgery), "Sixty years", 60, Subject.building(:surgery).since()),
    (Subject.thing(:fireworks), "Forty years", 40, Subject.thing(:fireworks).since()),
  )
  expect year_when(subject, words) == since + years
}

test "the ferry brings each of its passengers to their first party" {
  (words, passenger) = each(
    ("a doctor", Person.abena),
    ("a baby", Person.kofi),
    ("a boy with a cake", Person.otto),
    ("two dancers", Person.lola),
    ("two dancers", Person.mateo),
    ("a man who asked them to stop", Person.grimsby),
    ("Sam and Priya", Person.sam),
    ("Sam and Priya", Person.priya),
    ("a mapmaker", Person.yuki),
  )
  expect when(:thing(:ferry), words) == Subject.person(passenger).beginning()
}

test "no line, title or caption names anyone before their first party" {
  person = each(Person.all.filter(it => it != :you))
  name = if person == :captain { "Captain" } else { person.title.cut_last(' ').1 else person.title }
  for lap in Subject.person(person).beginning() + 1..=last_lap {
    lines = cast.subjects.filter_map(subject => stories.line(subject, lap))
    expect lines.filter(told => told.contains(name)) == []
    expect not "{stories.night_title(lap)} {stories.night_caption(lap)}".contains(name)
  }
}

// The colors of someone's two lowest solid ovals.
fn shoes(person: Person, lap: Lap) -> List<Text> {
  ovals = shapes_of(:person(person), lap).filter(it => it.is_solid and it.form is :oval(_, _, _))
  ovals.sorted_by(oval => -top_of([oval]))[..2].map(oval => oval.color)
}

test "Mr Grimsby's shoes are black until he buys new ones, and red ever after" {
  grimsby = Subject.person(:grimsby)
  for lap in 0..=grimsby.beginning() {
    color = if lap <= when(grimsby, "bought new shoes") { colors.red } else { colors.ink }
    expect (lap, shoes(:grimsby, lap)) == (lap, [color, color])
    expect (lap, shoes(:abena, lap)) == (lap, [colors.ink, colors.ink])
  }
}
