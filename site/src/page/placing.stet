// Chooses where the story's card goes, so that it doesn't hide the knot that it tells of.
import page { Rect }
import viewport
import ../art/stage
import ../history/cast { Subject }
import ../history/laps { Lap }
import ../history/streamers { thread }
import ../telescope/optics { Eye, Point, Screen }
import ../telescope/ribbons { knot_radius }
import ./visit

// These are in order of preference, and card.css says where each is.
pub type Place = usual | across | above

// `hidden` has the parties at which the card would hide the knot from there.
data Trial { place: Place, hidden: List<Lap> }

const clear_pixels = 10.0

// The card's size depends on its words and the reader's fonts, so this measures it in each place.
// That's over before the browser shows anything.
pub helper placer(subject: Subject) {
  pub var place = Place.usual
  live sways = thread(subject).map(lap => (lap, stage.knot_sway(subject, lap)))

  task keep_clear {
    restart on subject, visit.lap, visit.is_card_folded, viewport.width, viewport.height

    // A folded card has to leave every knot clear, and it does in its usual place.
    @place = :usual
    if visit.is_card_folded { return }

    screen = Screen(F64(viewport.width), F64(viewport.height))
    var trials = List<Trial>()
    for tried in Place.all {
      @place = tried
      await next_draw()
      card = page.rect("#story") else panic("the card isn't drawn")
      hidden = @sways.filter(((_, sway)) => hides(card, sway, screen)).map(((lap, _)) => lap)
      if hidden.is_empty() { return }
      trials.push(Trial { place: tried, hidden })
    }

    // This party's knot matters most. Sparing the others lets the card stay put along a follow.
    trials.sort_by(trial => (trial.hidden.has(visit.lap), trial.hidden.size))
    @place = trials[0].place
  }
}

fn hides(card: Rect, sway: [Point], screen: Screen) -> Bool {
  (eye, room) = (Eye(screen, 0), clear_pixels + knot_radius * screen.unit)
  sway.any(point => {
    knot = eye.project(point, 0)
    card.overlaps(Rect { x: knot.x - room, y: knot.y - room, width: room * 2, height: room * 2 })
  })
}
