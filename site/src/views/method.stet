// Says how the figures are arrived at, so that a fancier can judge how far to trust them.
import ../rules/bonds { meeting_meters, parting_meters, shortest_bond }
import ../rules/fixes { shortest_rest }
import ../rules/joining { break_meters, longest_break }

pub view Method() {
  <section class="method" aria-label="How it's worked out">
    <div>
      <h2>"The gap"</h2>
      <p>
        "The leader is whichever of these birds first got that near home. A line sinks as its bird "
        "loses time, and the others rise if the leader stops. Times such as 4:05 are minutes and "
        "seconds."
      </p>
    </div>
    <div>
      <h2>"Flocks"</h2>
      <p>
        "Birds fly together once they come within {meeting_meters.to_fixed(0)} m and stay within "
        "{parting_meters.to_fixed(0)} m for {shortest_bond / 60} minutes, so crossing paths isn't "
        "enough. The twist of a braid is only drawn, and isn't a change in the gap."
      </p>
    </div>
    <div>
      <h2>"Lost time"</h2>
      <p>
        "Resting is staying put for {shortest_rest} seconds or more. Wandering is flight that brings "
        "a bird no nearer home, and slower flying is what's left. Each is counted against the "
        "leader's, so the three add up to the change in the gap."
      </p>
    </div>
    <div>
      <h2>"One stop, one rest"</h2>
      <p>
        "Two rests are joined if they're at most {longest_break / 60} minutes apart, and meanwhile "
        "the bird stayed within {break_meters.to_fixed(0)} m of where the first ended, with no "
        "silence. The time between counts as resting, so a stray or a hop to the next roof doesn't "
        "split a stop."
      </p>
    </div>
    <div>
      <h2>"Silent trackers"</h2>
      <p>
        "Where positions are missing, the line is dotted and the bird is taken to have flown "
        "straight on. That's never called a rest, so a stop in there shows as slower flying."
      </p>
    </div>
  </section>
}
