// The chosen bird's flight, one event after another.
import ../events { diary }
import ../state
import ../words { clock, km }
import ./badges { InlineBadge }

pub view Diary() {
  live entries = diary(state.race, state.chosen)

  bird = state.race.birds()[state.chosen]

  <section class="paper diary" aria-label="Diary">
    <header class="caption">
      <h2>"Its way home"</h2>
      <p>"Pick a moment to see what it cost."</p>
    </header>
    <ol>
      for i, entry in @entries key i {
        <li>
          <button class="plain" on.click={state.examine(entry)}>
            <InlineBadge kind={entry.kind}/>
            <span class="what">{entry.text}</span>
            <small>
              "{clock(state.race.course.release.time, entry.span.from)}, at {km(bird.mark_at(entry.span.from))} km"
            </small>
          </button>
        </li>
      }
    </ol>
  </section>
}
