// Chooses where the story's card goes, so that it doesn't hide the knot that it tells of.
import ../art/stage
import ../history/cast { Subject }
import ../history/laps { Lap }
import ../history/streamers { thread }
import ../telescope/bounds { Bounds }
import ../telescope/optics { Eye, Point, Screen }
import ../telescope/ribbons { knot_radius }
import ./measuring { bounds_of }
import ./visit

// These are in order of preference, and card.css says where each is.
pub type Position = usual | across | above

// `hidden` has the parties at which the card would hide the knot from there.
data Trial { position: Position, hidden: List<Lap> }

const clear_pixels = 10.0

pub helper placer(subject: Subject) {
  pub var position = Position.usual

  live sways = thread(subject).map(lap => (lap, stage.knot_sway(subject, lap)))

  pub fn put_back() { @position = :usual }

  // The card's size depends on its words and the reader's fonts, so this measures it in each
  // position. That's over before the browser shows anything.
  pub fn clear_the_knot(screen: Screen) {
    var trials = List<Trial>()
    for tried in Position.all {
      @position = tried
      await next_draw()
      card = bounds_of("#story")
      hidden = @sways.filter(((_, sway)) => hides(card, sway, screen)).map(((lap, _)) => lap)
      if hidden.is_empty() { return }
      trials.push(Trial { position: tried, hidden })
    }

    // This party's knot matters most. Sparing the others lets the card stay put along a follow.
    trials.sort_by(trial => (trial.hidden.has(visit.lap), trial.hidden.size))
    @position = trials[0].position
  }
}

fn hides(card: Bounds, sway: [Point], screen: Screen) -> Bool {
  (eye, room) = (Eye(screen, 0), clear_pixels + knot_radius * screen.unit)
  sway.any(point => card.overlaps(Bounds.around([eye.project(point, 0)]).grown(room)))
}
