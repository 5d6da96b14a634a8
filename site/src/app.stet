import icons { Icon }
import widgets/tooltips
import ./invented/scripts { Invented }
import ./state
import ./views/breakdown { Breakdown }
import ./views/chart { Chart, ChartTools }
import ./views/colors { color_of }
import ./views/diary { Diary }
import ./views/map { RouteMap }
import ./views/method { Method }
import ./views/paste { PasteButton }
import ./views/playback { Playback }
import ./views/result { ResultCard }
import ./views/team { Team }
import ./words { clock }

view Page() {
  <div class="page">
    <Masthead/>
    <main>
      <Heading/>
      <Notes notes={state.race.notes}/>
      <Notes notes={state.race.outcome.notes}/>
      <BirdPicker/>
      <div class="workbench">
        <div>
          <ChartCard/><MapCard/><Team/>
          if not state.race.outcome.lines.is_empty() { <ResultCard/> }
        </div>
        <div><Breakdown/><Diary/></div>
      </div>
      <Method/>
    </main>
    <tooltips.Tooltips/>
  </div>
}

view Masthead() {
  <header class="masthead">
    <p class="title"><Icon name={icons.bird}/>"Pigeon Race Flock Chart"</p>
    <div class="segmented" role="group" aria-label="Race">
      for which in Invented.all {
        <button aria-pressed={state.invented == which} on.click={state.open_invented(which)}>
          {which.town}
        </button>
      }
      if state.own_race is not none {
        <button aria-pressed={state.invented is none} on.click={state.open_own()}>"Yours"</button>
      }
    </div>
    <PasteButton/>
  </header>
}

view Heading() {
  race = state.race
  home = race.birds().count(bird => bird.last_mark() == race.finish)

  <div class="heading">
    <hgroup>
      if state.invented is some(invented) {
        <h1>"{invented.town} to Berlaar"</h1>
        <p>"An invented race. {invented.story}"</p>
      } else {
        <h1>"Your race"</h1>
        <p>
          "From {race.course.release.place.degrees()} to the loft at {race.course.loft.degrees()}."
        </p>
      }
    </hgroup>
    <dl class="facts">
      <div><dt>"Distance"</dt><dd>"{(race.course.meters() / 1000.0).to_fixed(1)} km"</dd></div>
      <div><dt>"Released"</dt><dd>{clock(race.course.release.time, 0)}</dd></div>
      <div><dt>"Home"</dt><dd>"{home} of {race.birds().size}"</dd></div>
    </dl>
  </div>
}

// A long list scrolls, so the sheet has its own, where the trackers' faults can't bury its notes.
view Notes(notes: List<Text>) {
  if not notes.is_empty() {
    <ul class="notes">
      for i, note in notes key i { <li>{note}</li> }
    </ul>
  }
}

view BirdPicker() {
  <div class="birds" role="group" aria-label="Bird">
    for i, bird in state.race.birds() key i {
      <button
        class="bird-{color_of(i)}"
        aria-pressed={i == state.chosen}
        on.click={state.choose(i)}
      >
        <span class="ring"></span>{bird.name}
      </button>
    }
  </div>
}

view ChartCard() {
  <section class="paper gaps" aria-label="Chart">
    <header class="caption">
      <h2>"Gap to the leader"</h2>
      <p>"Drag the two cursors to see where the minutes went."</p>
      <ChartTools/>
    </header>
    <Chart/>
  </section>
}

view MapCard() {
  <section class="paper" aria-label="Map">
    <header class="caption">
      <h2>"From above"</h2>
      <p>"How far left or right of the direct line each bird flew."</p>
    </header>
    <RouteMap/>
    <Playback/>
  </section>
}
