// The replay's controls, and the birds that it moves over the chart and the map.
import icons { Icon }
import ../replay
import ../rules/point { Point }
import ../scene { parties_at, status_at }
import ../state
import ../words { clock, listed }
import ./colors { color_of }

live time: Int? =
  replay.progress.map(share => (share * F64(state.race.duration)).round().to_int_clamped())

pub view Playback() {
  shown = clock(state.race.course.release.time, @time else 0)

  <div class="playback">
    <button on.click={replay.play_or_pause()}>
      if replay.is_playing {
        <Icon name={icons.pause}/>"Pause"
      } else {
        <Icon name={icons.play}/>"Replay"
      }
    </button>
    <input
      type="range"
      aria-label="Time in the race"
      aria-valuetext={shown}
      min="0"
      max={state.race.duration}
      value={@time else 0}
      on.input={replay.seek(F64(value) / F64(state.race.duration))}
    />
    <strong class="now">{shown}</strong>
    <button
      class="ghost icon"
      aria-label="End the replay"
      disabled={@time is none}
      on.click={replay.stop()}
    >
      <Icon name={icons.x}/>
    </button>
  </div>
  if @time is some(time) {
    <ul class="parties">
      for i, party in parties_at(state.race, time) key i {
        <li>
          for bird in party.birds { <span class="ring bird-{color_of(bird)}"></span> }
          <strong>" {party.status.label}: "</strong>
          {listed(party.birds.map(bird => state.race.birds()[bird].name))}
        </li>
      }
    </ul>
  }
}

pub view BirdsOnChart() {
  now = @time else return

  for bird in 0..state.race.birds().size {
    if state.frame.point_at(state.race, bird, now) is some(at) {
      <Flyer bird={bird} at={at} now={now}/>
    }
  }
}

pub view BirdsOnMap() {
  now = @time else return

  for bird in 0..state.race.birds().size {
    <Flyer
      bird={bird}
      at={state.ground.pixel(state.race.birds()[bird].track.position(now))}
      now={now}
    />
  }
}

// Each bird is drawn a little off its true place, so that all of a flock can be seen.
view Flyer(bird: Size, at: Point, now: Int) {
  aside = Point.polar(7.0, F64(bird) * 137.5)

  <g
    class="flyer bird-{color_of(bird)} is-{status_at(state.race, bird, now).name}"
    transform="translate({at.x} {at.y})"
  >
    <path
      transform="translate({aside.x} {aside.y})"
      d="M12,-2L9,-3Q7,-6 4,-2Q3,-10 -7,-13Q-7,-5 -3,-1L-12,0L-11,4L-5,3Q5,8 9,-1Z"
    />
  </g>
}
