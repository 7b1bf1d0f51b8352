import ./history/laps { year_of }
import ./history/stories
import ./page/eyepiece { Eyepiece }
import ./page/visit

view Page() {
  <main class="dark">
    <Eyepiece/>
    <div class="words">
      <header>
        <h1>"The Back of Your Head"</h1>
        <p class="year">"{year_of(visit.lap)}"</p>
        <h2>{stories.night_title(visit.lap)}</h2>
        <p class="caption">{stories.night_caption(visit.lap)}</p>
      </header>
    </div>
  </main>
}
