// Chooses where the story's card goes, so that it doesn't hide the knot that it tells of, and finds
// what room that leaves for a close-up.
import page { Rect }
import viewport
import ../art/sketch { Bounds }
import ../art/stage
import ../history/cast { Subject }
import ../history/laps { Lap }
import ../history/streamers { thread }
import ../telescope/close_up { CloseUp }
import ../telescope/optics { Eye, Point, Screen }
import ../telescope/ribbons { knot_radius }
import ./closer
import ./visit
import ./zooming

// These are in order of preference, and card.css says where each is.
pub type Position = usual | across | above

// `hidden` has the parties at which the card would hide the knot from there.
data Trial { position: Position, hidden: List<Lap> }

const clear_pixels = 10.0

// The threads of three streamers stand up to this far above the bar of years.
const thread_pixels = 12.0

// The card's size depends on its words and the reader's fonts, so this measures it in each
// position. That's over before the browser shows anything.
pub helper placer(subject: Subject) {
  pub var position = Position.usual

  // A folded card is opened to be measured, so that folding it makes no difference to a close-up.
  pub var is_measuring = false

  live sways = thread(subject).map(lap => (lap, stage.knot_sway(subject, lap)))
  live has_close_up = zooming.is_looking_closer and subject.is_at(visit.lap)

  task keep_clear {
    restart on subject,
      visit.lap,
      visit.is_card_folded,
      @has_close_up,
      viewport.width,
      viewport.height

    // A folded card has to leave every knot clear, and it does in its usual position. For a
    // close-up, it stays within the room that's left for the open one.
    @position = :usual
    @is_measuring = @has_close_up
    if not @has_close_up { closer.prepare(none) }
    if visit.is_card_folded and not @has_close_up { return }

    screen = await screen_with_room()
    @position = await best_position(screen)
    if not @has_close_up { return }

    await next_draw()
    closer.prepare(CloseUp(subject, visit.lap, screen, covered(screen)))
    @is_measuring = false
  }

  fn best_position(screen: Screen) -> Position {
    var trials = List<Trial>()
    for tried in Position.all {
      @position = tried
      await next_draw()
      card = measure("#story")
      hidden = @sways.filter(((_, sway)) => hides(card, sway, screen)).map(((lap, _)) => lap)
      if hidden.is_empty() { return tried }
      trials.push(Trial { position: tried, hidden })
    }

    // This party's knot matters most. Sparing the others lets the card stay put along a follow.
    trials.sort_by(trial => (trial.hidden.has(visit.lap), trial.hidden.size))
    trials[0].position
  }
}

// A page in an iframe hears of no resize when that's hidden or shown, so this keeps looking.
fn screen_with_room() -> Screen {
  await next_draw()
  loop {
    canvas = measure("canvas")
    if Screen.of(canvas.width, canvas.height) is some(screen) { return screen }
    _ = await Window.next_frame()
  }
}

fn measure(selector: Str) -> Rect { page.rect(selector) else panic("{selector} isn't drawn") }

// The tools widen in a glide and the threads come and go, so each gets a whole strip of the window.
fn covered(screen: Screen) -> List<Bounds> {
  window = Bounds { left: 0, top: 0, right: screen.width, bottom: screen.height }
  [
    bounds_of("header"),
    bounds_of("#story"),
    Bounds { ..window, bottom: bounds_of(".tools").bottom },
    Bounds { ..window, top: bounds_of("nav").top - thread_pixels },
  ]
}

fn bounds_of(selector: Str) -> Bounds {
  box = measure(selector)
  Bounds { left: box.x, top: box.y, right: box.x + box.width, bottom: box.y + box.height }
}

fn hides(card: Rect, sway: [Point], screen: Screen) -> Bool {
  (eye, room) = (Eye(screen, 0), clear_pixels + knot_radius * screen.unit)
  sway.any(point => {
    knot = eye.project(point, 0)
    card.overlaps(Rect { x: knot.x - room, y: knot.y - room, width: room * 2, height: room * 2 })
  })
}
