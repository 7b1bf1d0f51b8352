// The bar along the bottom, which shows where the zoom is and how far each streamer runs.
import icons { Icon }
import ../history/laps { last_lap, year_of }
import ../history/stories
import ../telescope/zoom { deepest, one_lap, widest }
import ./visit
import ./zooming

// How far along the bar a number of laps is, as a percentage.
fn along(laps: F64) -> F64 { laps * 100 / F64(last_lap + 1) }

pub view Timeline() {
  <nav aria-label="Years">
    <button
      class="ghost icon wide-only"
      aria-label="Zoom out"
      data-tip="Ten years later"
      disabled={zooming.depth == widest}
      on.click={visit.step_out()}
    >
      <Icon name={icons.zoom_out}/>
    </button>
    <div class="years">
      <div class="marker" style.left="{along(F64(max(zooming.depth, 0)) / F64(one_lap))}%"></div>
      for lap in 0..=last_lap {
        <button
          class="plain"
          aria-current={lap == visit.lap}
          data-tip={stories.night_title(lap)}
          on.click={visit.choose_year(lap)}
        >
          "{year_of(lap)}"
        </button>
      }
      for i, subject in visit.tied.subjects key i {
        <div
          class="thread"
          style.left="{along(F64(subject.latest()))}%"
          style.width="{along(F64(subject.beginning() - subject.latest() + 1))}%"
          style.--row={i}
          style.background-color={subject.color()}
        ></div>
      }
    </div>
    <button
      class="ghost icon wide-only"
      aria-label="Zoom in"
      data-tip="Ten years earlier"
      disabled={zooming.depth == deepest}
      on.click={visit.step_in()}
    >
      <Icon name={icons.zoom_in}/>
    </button>
  </nav>
}
