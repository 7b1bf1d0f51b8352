// The card that tells one subject's story, a night at a time.
import icons { Icon }
import ../history/cast { Subject }
import ../history/laps { Lap, year_of }
import ../history/stories
import ./layout { card_and_close_up }
import ./presses { QuickButton }
import ./visit
import ./zooming

pub view Card(subject: Subject) {
  live laid_out = card_and_close_up(subject)
  live is_open = @laid_out.is_card_open

  <section
    id="story"
    class={@laid_out.card_position.name}
    class.folded={not @is_open}
    aria-label="Story"
    style.border-color={subject.color()}
  >
    <div class="title">
      <QuickButton
        class="ghost icon small fold"
        aria-label={if visit.is_card_folded { "Open the card" } else { "Fold the card" }}
        aria-expanded={not visit.is_card_folded}
        on.click={visit.toggle_fold()}
      >
        <Icon name={if visit.is_card_folded { icons.chevron_right } else { icons.chevron_down }}/>
      </QuickButton>
      <h3>{subject.title()}</h3>
      if @is_open {
        <span class="age">{stories.age_in_words(subject, visit.lap)}</span>
        <QuickButton
          class="ghost icon small"
          aria-label="Untie {subject.title()}"
          on.click={visit.untie(subject)}
        >
          <Icon name={icons.x}/>
        </QuickButton>
      }
    </div>
    if @is_open {
      <p class="line" aria-live="polite">{told(subject, visit.lap)}</p>
      <Onward subject={subject}/>
      <div class="others">
        "Tangled with"
        for i, other in stories.tangled_with(subject) key i {
          <Chip subject={other} on.choose={visit.tie(other)}/>
        }
      </div>
    }
  </section>
}

fn told(subject: Subject, lap: Lap) -> Text {
  if stories.line(subject, lap) is some(line) { return line }
  if lap < subject.latest() {
    "Gone from the street, but not from the telescope. Look in {year_of(subject.latest())}."
  } else {
    "This story begins at the party of {year_of(subject.beginning())}."
  }
}

table Offer      | label: Str {
  stop           | "Stop here"
  follow         | "Follow the streamer"
  return_home    | "Back to tonight"
  find_beginning | "Go to the beginning"
}

// This is one button whose job changes, so that it keeps the keyboard's focus along the way.
view Onward(subject: Subject) {
  live offer: Offer = if visit.is_following {
    :stop
  } else if visit.lap < subject.beginning() {
    :follow
  } else if visit.lap > subject.beginning() {
    :find_beginning
  } else {
    :return_home
  }

  <div class="onward">
    if visit.lap == subject.beginning() {
      <strong><Icon name={icons.sparkles}/>"It begins here"</strong>
    }
    if visit.lap > 0 or subject.beginning() > 0 {
      <QuickButton
        class="primary small"
        on.click={match @offer {
          :stop => visit.stop()
          :follow => visit.begin_following()
          :return_home => visit.go_to(0)
          :find_beginning => visit.go_to(subject.beginning())
        }}
      >
        {@offer.label}
      </QuickButton>
    }
    <QuickButton class="small closer" on.click={visit.toggle_close_look()}>
      if zooming.is_looking_closer { "Whole street" } else { "Look closer" }
    </QuickButton>
  </div>
}

pub view Chip(subject: Subject, on.choose) {
  <QuickButton class="plain subject" on.click={on.choose()}>
    <span style.background-color={subject.color()}></span>
    {subject.title()}
  </QuickButton>
}
