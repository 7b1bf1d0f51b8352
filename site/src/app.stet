import widgets/shortcuts
import widgets/tooltips
import ./history/laps { year_of }
import ./history/stories
import ./page/commands
import ./page/eyepiece { Eyepiece }
import ./page/timeline { Timeline }
import ./page/visit

view Page() {
  var keys = shortcuts.Listener()

  <main
    class="dark"
    on.keydown={if @keys.press(event, commands.all) is some(chosen) { commands.run(chosen) }}
  >
    <Eyepiece/>
    <div class="words">
      <header>
        <h1>"The Back of Your Head"</h1>
        <p class="year">"{year_of(visit.lap)}"</p>
        <h2>{stories.night_title(visit.lap)}</h2>
        <p class="caption">{stories.night_caption(visit.lap)}</p>
      </header>
    </div>
    <Timeline/>
    <tooltips.Tooltips/>
  </main>
}
