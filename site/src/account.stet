// What the page says about one bird between the cursors.
import ./rules/ledger { Cause, Ledger }
import ./rules/standings { Standings, Stretch, negligible_seconds }
import ./rules/bird { Bird, mark_meters }
import ./words { km }

const closed_in = "It closed in on the leader here."
const kept_pace = "It kept pace with the leader here."

pub data Account {
  stretch: Stretch,
  gap_before: Int,
  gap_after: Int,
  loss: Ledger,
  // Speeds toward home are in meters a minute, as on a race's result sheet.
  speed: Int?,
  leader_speed: Int?,
  silent: Int,
  lost_in_silence: Int,
  leader_silent: Int,
  // The birds whose records end ahead on this stretch, so that its gap shrinks.
  ended_ahead: List<Size>,
}

// Returns none if the bird's record ends before the stretch begins.
pub fn account_for(standings: Standings, bird: Size, wanted: Stretch) -> Account? {
  claim if result is some(account) {
    account.loss.resting + account.loss.wandering + account.loss.flying
      == account.gap_after - account.gap_before
  }

  // The figures are this bird's, from the first cursor to the second or to the end of its record.
  claim result?.stretch == standings.covered(bird, wanted)
  claim if result is some(account) {
    account.loss == standings.loss(bird, account.stretch)
      and account.gap_before == standings.gap(bird, account.stretch.from)
      and account.gap_after == standings.gap(bird, account.stretch.to)
  }

  // It's warned of each record that ends ahead, just if it flew the 100 m beyond on this stretch.
  claim if result is some(account) {
    every other in 0..standings.birds.size {
      end = standings.birds[other].passes.size - 1
      account.ended_ahead.has(other)
        == (account.stretch.from <= end < account.stretch.to and standings.ends_ahead(other))
    }
  }

  stretch = try standings.covered(bird, wanted)
  span = standings.time_on(bird, stretch)
  Account {
    stretch,
    gap_before: standings.gap(bird, stretch.from),
    gap_after: standings.gap(bird, stretch.to),
    loss: standings.loss(bird, stretch),
    speed: speed_over(stretch, span.seconds()),
    leader_speed: speed_over(
      stretch,
      standings.leads[stretch.to].time - standings.leads[stretch.from].time,
    ),
    silent: standings.birds[bird].track.silent_seconds(span),
    lost_in_silence: standings.lost_in_silence(bird, stretch),
    leader_silent: standings.leader_silent_seconds(stretch),
    ended_ahead: List.filled_by(standings.birds.size, other => Size(other)).filter(other => {
      stretch.from <= standings.birds[other].last_mark() < stretch.to
        and standings.ends_ahead(other)
    }),
  }
}

pub fn Account.verdict(self) -> Str {
  claim if not @ended_ahead.is_empty() { result != kept_pace and result != closed_in }

  if @stretch.from == @stretch.to { return "Move the cursors apart to measure a stretch." }
  if @loss.total() <= negligible_seconds {
    if not @ended_ahead.is_empty() { return "Nobody knows how it did against the leader here." }
    return if @loss.total() < -negligible_seconds { closed_in } else { kept_pace }
  }

  cause = Cause.all.max_by(it => @loss.due_to(it)) else panic("there are three causes")
  match cause {
    :resting => "It lost most on the ground."
    :wandering => "It lost most by detours and circles."
    :slower if 2 * @lost_in_silence > @loss.flying =>
      "Much of that went while its tracker was silent."
    :slower => "It lost most by plain slower flying."
  }
}

pub fn ending_warning(bird: Bird) -> Text {
  "{bird.name}'s record ends at {km(bird.last_mark())} km. Gaps shrink there only because the record ends."
}

fn speed_over(stretch: Stretch, seconds: Int) -> Int? {
  if seconds <= 0 { return none }
  ((stretch.to - stretch.from) * mark_meters * 60 + seconds / 2) / seconds
}
