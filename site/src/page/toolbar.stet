// The buttons in the corner, and the dialogs that they open.
import icons { Icon }
import widgets/dialog { Dialog }
import widgets/shortcuts
import ../history/cast { Subject, present_at }
import ../history/laps { Lap, last_lap, year_of }
import ./address
import ./card { Chip }
import ./commands
import ./music
import ./visit

pub view Toolbar() {
  // The list keeps the year that it was opened in, though the zoom may run past that as it settles.
  var listed_lap: Lap? = none
  var shows_help = false
  live glide_label = if visit.is_gliding {
    "Stop gliding"
  } else if visit.lap == last_lap {
    "Glide home"
  } else {
    "Glide"
  }

  // An address can lead away from the party that's listed.
  task close_the_list {
    loop {
      await address.next_arrival()
      @listed_lap = none
    }
  }

  <div class="tools">
    <button class="primary" aria-label={@glide_label} on.click={visit.toggle_glide()}>
      <Icon name={if visit.is_gliding { icons.pause } else { icons.play }}/>
      <span>{@glide_label}</span>
    </button>
    <button
      class="icon"
      aria-label="Who's here"
      data-tip="Who's here"
      on.click={
        visit.settle()
        @listed_lap = visit.lap
      }
    >
      <Icon name={icons.users}/>
    </button>
    <button
      class="icon"
      aria-label="Hold still"
      data-tip="Hold still"
      aria-pressed={visit.is_still}
      on.click={visit.toggle_stillness()}
    >
      <Icon name={icons.snowflake}/>
    </button>
    <button
      class="icon"
      aria-label="Music"
      data-tip="Music"
      aria-pressed={music.is_on}
      on.click={music.toggle()}
    >
      <Icon name={icons.music}/>
    </button>
    <button class="icon" aria-label="Help" data-tip="Help" on.click={@shows_help = true}>
      <Icon name={icons.info}/>
    </button>
  </div>
  if @listed_lap is some(lap) { <Guests lap={lap} on.close={@listed_lap = none}/> }
  if @shows_help { <Help on.close={@shows_help = false}/> }
}

// This reaches everything in the picture without a pointer, and whatever a narrow screen cuts off.
view Guests(lap: Lap, on.close) {
  live present = present_at(lap)

  <Panel title="Who's here in {year_of(lap)}" on.close={on.close()}>
    <h3>"People"</h3>
    <Choices subjects={@present.filter(subject => subject is :person(_))} on.choose={on.close()}/>
    <h3>"Places and things"</h3>
    <Choices
      subjects={@present.filter(subject => subject is not :person(_))}
      on.choose={on.close()}
    />
  </Panel>
}

view Choices(subjects: [Subject], on.choose) {
  <div class="choices">
    for subject in subjects key subject.title() {
      <Chip
        subject={subject}
        on.choose={
          visit.tie(subject)
          on.choose()
        }
      />
    }
  </div>
}

view Help(on.close) {
  <Panel title="How to look" on.close={on.close()}>
    <p>
      "This world is so small that your telescope sees all the way round it, and the light is so slow that each lap is ten years earlier."
    </p>
    <p>
      "Scroll, pinch or drag upward to zoom. Click anyone or anything, and a streamer threads through its earlier selves. You can have three streamers at once."
    </p>
    <p>
      "“Look closer”, on the card, aims the telescope at whoever the card is about, in each year that you stop at. “Whole street” draws back."
    </p>
    <p>
      "To send someone a link to what you've found, copy the page's address. It keeps the year, your streamers and whether you're looking closer. The browser's Back undoes choosing a year on the timeline."
    </p>
    <shortcuts.Sheet commands={commands.all}/>
  </Panel>
}

view Panel(title: Str, on.close, children: view()) {
  <Dialog class="panel" aria-label={title} on.close={on.close()}>
    <div class="heading">
      <h2>{title}</h2>
      <button class="ghost icon" aria-label="Close" on.click={on.close()}>
        <Icon name={icons.x}/>
      </button>
    </div>
    children()
  </Dialog>
}
