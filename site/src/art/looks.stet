// People keep their color, their hair and their hat for life, so that you can tell them at any age.
import ../history/cast { Person }
import ../history/growth { Age }
import ./colors { cream, ink }
import ./sketch { Sketch }

pub type Hairdo = short | bob | bun | curls | long | bunches
pub type Hat = bare | toque | bowler | peaked | boater
pub type Clothes = dress | trousers
pub type Mood = glad | cross | shocked
pub data Look { skin: Literal, hair: Literal, hairdo: Hairdo, hat: Hat, clothes: Clothes }

fn Look.new(skin: Literal, hair: Literal, hairdo: Hairdo, hat: Hat, clothes: Clothes) -> Look {
  Look { skin, hair, hairdo, hat, clothes }
}

pub table look_of(person: Person) -> Look {
  :you     => Look("#eba57c", "#7a3f26", :short, :bare, :trousers)
  :ida     => Look("#eba57c", "#5a2c22", :bun, :bare, :dress)
  :wilf    => Look("#f2ad8d", "#a05a2c", :short, :boater, :trousers)
  :sam     => Look("#b8764e", "#2e2030", :curls, :bare, :trousers)
  :wren    => Look("#d48f64", "#5e3122", :bunches, :bare, :trousers)
  :dot     => Look("#d48f64", "#7a3f26", :short, :bare, :dress)
  :bruno   => Look("#f2a488", "#b5541f", :short, :toque, :trousers)
  :mabel   => Look("#f5b095", "#d9581e", :bun, :bare, :dress)
  :otto    => Look("#dc9a6c", "#33243a", :curls, :bare, :trousers)
  :clem    => Look("#eba57c", "#c24a1c", :curls, :bare, :dress)
  :yuki    => Look("#ebb286", "#221c33", :short, :bare, :trousers)
  :pip     => Look("#ebb286", "#b5441f", :short, :bare, :trousers)
  :noor    => Look("#bf8158", "#261a2e", :long, :bare, :dress)
  :zofia   => Look("#f2ad8d", "#3a2540", :long, :bare, :dress)
  :abena   => Look("#8a5236", "#201626", :bun, :bare, :dress)
  :kofi    => Look("#8a5236", "#201626", :curls, :bare, :trousers)
  :esi     => Look("#9c613e", "#201626", :bunches, :bare, :dress)
  :captain => Look("#d48f64", "#3a2a2a", :short, :peaked, :trousers)
  :grimsby => Look("#f0b29c", "#57494f", :short, :bowler, :trousers)
  :lola    => Look("#d48f64", "#261a2e", :long, :bare, :dress)
  :mateo   => Look("#bf8158", "#261a2e", :short, :boater, :trousers)
  :bea     => Look("#c9885e", "#3d2226", :bob, :bare, :dress)
  :priya   => Look("#ad6e46", "#1e1730", :bob, :bare, :trousers)
  :ravi    => Look("#ad6e46", "#1e1730", :short, :bare, :trousers)
}

pub fn Look.hair_at(self, age: Age) -> Text {
  colors.mix(@hair, "#e4e2f5", F64(growth.whiteness(age)) / 100)
}

// Mr Grimsby buys a pair that he can dance in.
pub fn shoe_color(person: Person, age: Age) -> Str {
  if person == :grimsby and age >= 72 { colors.red } else { ink }
}

pub const head_radius = 14.0

// A head that's turned a little to the right, with its center at the origin.
pub fn head(look: Look, age: Age, mood: Mood) -> Sketch {
  hair = look.hair_at(age)
  var sketch = if growth.is_baby(age) { Sketch {} } else { back_hair(look.hairdo, hair) }
  sketch.disc(look.skin, 0, 0, head_radius)
  add_face(edit sketch, age, mood)
  if growth.is_baby(age) {
    sketch.line(hair, 2.5, [(0, -12), (-2, -18), (3, -19)])
    return sketch
  }

  sketch.polygon(hair, [
    (-14, 5), (-15, -5), (-10, -13), (0, -16), (10, -13), (14.5, -4), (6, -9), (-6, -6), (-9, 3),
  ])
  add_hat(edit sketch, look.hat)
  sketch
}

fn back_hair(hairdo: Hairdo, color: Str) -> Sketch {
  var sketch = Sketch {}
  match hairdo {
    :short => sketch.disc(color, -1, -2, 14.5)
    :bob => sketch.polygon(color, [(-18, 13), (-16, -9), (0, -16), (15, -9), (17, 13)])
    :long => sketch.polygon(color, [(-22, 27), (-16, -9), (0, -16), (15, -9), (16, 12), (-8, 14)])
    :bun => sketch.disc(color, -8, -17, 8)
    :bunches => for x in [-16.0, 15.0] { sketch.disc(color, x, -9, 7) }
    :curls => for (x, y) in [(-14.0, -1.0), (-11.0, -11.0), (-1.0, -15.0), (10.0, -11.0)] {
      sketch.disc(color, x, y, 7)
    }
  }

  sketch
}

fn add_face(edit sketch: Sketch, age: Age, mood: Mood) {
  sketch.disc("#ff5a6e55", -5, 5, 3.2)
  for x in [-1.0, 8.0] {
    if age >= 68 { sketch.disc("#ffffffb8", x, 0, 4.2) }
    sketch.oval(ink, x, 0, 1.5, 1.9)
  }

  match mood {
    :glad => sketch.line(ink, 1.4, [(0.5, 6.5), (2.5, 8.2), (5, 8.2), (7, 6.5)])
    :cross => sketch.line(ink, 1.4, [(0.5, 9), (3.7, 7), (7, 9)])
    :shocked => sketch.oval(ink, 3.7, 8, 2.6, 3.4)
  }
}

fn add_hat(edit sketch: Sketch, hat: Hat) {
  match hat {
    :bare => return
    :toque => {
      sketch.box("#ffffff", -10, -26, 20, 16)
      for x in [-9.0, 0.0, 9.0] { sketch.disc("#ffffff", x, -31 + x.abs() / 3, 8) }
    }
    :bowler => {
      sketch.polygon(ink, [(-12, -10), (-11, -20), (-5, -25), (5, -25), (11, -20), (12, -10)])
      sketch.line(ink, 3.5, [(-17, -10), (17, -10)])
    }
    :peaked => {
      sketch.polygon(cream, [(-13, -9), (-17, -19), (17, -23), (13, -9)])
      sketch.line(ink, 4, [(-12, -9), (19, -9)])
    }
    :boater => {
      sketch.box("#e8b33c", -11, -22, 22, 11)
      sketch.box(colors.red, -11, -16, 22, 4)
      sketch.line("#e8b33c", 3.5, [(-19, -11), (19, -11)])
    }
  }
}

expect look_of(:you).hair_at(20) == "#7a3f26" and look_of(:mabel).hair_at(81) == "#e4e2f5"
