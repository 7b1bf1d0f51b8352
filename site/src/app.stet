import router
import widgets/shortcuts
import widgets/tooltips
import ./history/laps { last_lap, year_of }
import ./history/stories
import ./page/animation
import ./page/card { Card }
import ./page/closer
import ./page/commands
import ./page/eyepiece { Eyepiece }
import ./page/presses { QuickButton }
import ./page/timeline { Timeline }
import ./page/toolbar { Toolbar }
import ./page/visit
import ./page/wheel
import ./page/zooming
import ./telescope/frame
import ./telescope/gaze { Gaze }
import ./telescope/optics { Screen }
import ./telescope/ribbons
import ./telescope/zoom { Zoom }

// The zoom is one unbroken movement. There's one Zoom, which is made as the page opens, and only
// the loop that draws the frames moves it.
claim never uses Zoom.new except [zooming.opening]
claim never uses zooming.opening except [zooming.zoom]
claim never uses Zoom.advance except [animation.run]

// There's one Gaze too, and only that loop advances it. That says nothing of the close-up that
// `closer.prepare` gives it, which can reframe the view at once.
claim never uses Gaze.new except [closer.gaze]
claim never uses Gaze.advance except [animation.run]

// What's clicked is what's painted, streamers and all, since both come from one function.
claim never uses frame.compose except [animation.picture]
claim never uses ribbons.tie except [animation.picture]

// Nothing is drawn or framed for a window that has no room.
claim never uses Screen.new except [Screen.of]

// Only choosing a year on the timeline adds a step to the browser's history.
claim never uses router.push
claim never uses router.step except [visit.choose_year]
claim never uses visit.choose_year except [timeline.Timeline]

view Page() {
  var keys = shortcuts.Listener()

  <main
    class="dark"
    on.mount={presses.watch()}
    on.wheel={wheel.turn(event)}
    on.keydown={
      chosen = @keys.press(event, commands.with_aliases) else return
      if not event.repeat { commands.run(chosen) }
    }
  >
    <Eyepiece/>
    <div class="words" tabindex="-1">
      <header class.backed={not closer.is_whole_street}>
        <h1>"The Back of Your Head"</h1>
        <p class="year">"{year_of(visit.lap)}"</p>
        <h2>{stories.night_title(visit.lap)}</h2>
      </header>
      if visit.tied.subjects.last() is some(subject) {
        <Card subject={subject}/>
      } else {
        <Invitation/>
      }
    </div>
    <Toolbar/>
    <Timeline/>
    <tooltips.Tooltips/>
  </main>
}

view Invitation() {
  fn tie_the_old_couple() {
    visit.tie(:person(:mabel))
    visit.tie(:person(:otto))
  }

  <p class="caption">{stories.night_caption(visit.lap)}</p>
  <p class="hint">
    if visit.lap < last_lap { "Scroll, or drag upward, to zoom past your ear. " }
    "Click anyone or anything to trace it"
    if visit.lap <= 1 {
      ", such as "
      <QuickButton class="link" on.click={tie_the_old_couple()}>"the old couple"</QuickButton>
    }
    "."
  </p>
}
