// Shares the window between the card and a close-up. The card is placed first, and the close-up is
// then fitted to the room that's left.
import viewport
import ../history/cast { Subject }
import ../telescope/bounds { Bounds }
import ../telescope/close_up { CloseUp }
import ../telescope/optics { Screen }
import ./closer
import ./measuring { bounds_of, screen_with_room }
import ./placing { placer }
import ./visit
import ./zooming

// The threads of three streamers stand up to this far above the bar of years.
const thread_pixels = 12.0

pub helper card_and_close_up(subject: Subject) {
  var is_open_to_be_measured = false

  live placed = placer(subject)
  live has_close_up = zooming.is_looking_closer and subject.is_at(visit.lap)

  pub live card_position = @placed.position
  pub live is_card_open = not visit.is_card_folded or @is_open_to_be_measured

  task lay_out {
    restart on subject,
      visit.lap,
      visit.is_card_folded,
      @has_close_up,
      viewport.width,
      viewport.height

    @placed.put_back()
    if @has_close_up { await lay_out_close_up() } else { await lay_out_whole_street() }
  }

  // A folded card has to leave every knot clear, and it does in its usual position.
  fn lay_out_whole_street() {
    @is_open_to_be_measured = false
    closer.prepare(none)
    if visit.is_card_folded { return }
    screen = await screen_with_room()
    await @placed.clear_the_knot(screen)
  }

  // Folding the card makes no difference to a close-up. So a folded one is opened to be measured,
  // and then stays within the room that's left for the open one.
  fn lay_out_close_up() {
    @is_open_to_be_measured = true
    screen = await screen_with_room()
    await @placed.clear_the_knot(screen)
    await next_draw()
    closer.prepare(CloseUp(subject, visit.lap, screen, covered(screen)))
    @is_open_to_be_measured = false
  }
}

// The tools widen in a glide and the threads come and go, so each gets a whole strip of the window.
fn covered(screen: Screen) -> List<Bounds> {
  window = Bounds { left: 0, top: 0, right: screen.width, bottom: screen.height }
  [
    bounds_of("header"),
    bounds_of("#story"),
    Bounds { ..window, bottom: bounds_of(".tools").bottom },
    Bounds { ..window, top: bounds_of("nav").top - thread_pixels },
  ]
}
