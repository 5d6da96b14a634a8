// What the page says about one bird between the cursors.
import ./rules/ledger { Cause, Ledger }
import ./rules/standings { Standings, Stretch, negligible_seconds }
import ./rules/bird { mark_meters }

pub data Account {
  stretch: Stretch,
  gap_before: Int,
  gap_after: Int,
  loss: Ledger,
  // Speeds toward home are in meters a minute, as on a race's result sheet.
  speed: Int?,
  leader_speed: Int?,
  silent: Int,
  lost_in_silence: Int,
  leader_silent: Int,
}

// Returns none if the bird's record ends before the stretch begins.
pub fn account_for(standings: Standings, bird: Size, wanted: Stretch) -> Account? {
  claim if result is some(account) {
    account.loss.resting + account.loss.wandering + account.loss.flying
      == account.gap_after - account.gap_before
  }

  // The figures are this bird's, from the first cursor to the second or to the end of its record.
  claim result?.stretch == standings.covered(bird, wanted)
  claim if result is some(account) {
    account.loss == standings.loss(bird, account.stretch)
      and account.gap_before == standings.gap(bird, account.stretch.from)
      and account.gap_after == standings.gap(bird, account.stretch.to)
  }

  stretch = try standings.covered(bird, wanted)
  span = standings.time_on(bird, stretch)
  Account {
    stretch,
    gap_before: standings.gap(bird, stretch.from),
    gap_after: standings.gap(bird, stretch.to),
    loss: standings.loss(bird, stretch),
    speed: speed_over(stretch, span.seconds()),
    leader_speed: speed_over(
      stretch,
      standings.leads[stretch.to].time - standings.leads[stretch.from].time,
    ),
    silent: standings.birds[bird].track.silent_seconds(span),
    lost_in_silence: standings.lost_in_silence(bird, stretch),
    leader_silent: standings.leader_silent_seconds(stretch),
  }
}

pub fn Account.verdict(self) -> Str {
  if @stretch.from == @stretch.to { return "Move the cursors apart to measure a stretch." }
  if @loss.total() < -negligible_seconds { return "It closed in on the leader here." }
  if @loss.total() <= negligible_seconds { return "It kept pace with the leader here." }
  cause = Cause.all.max_by(it => @loss.due_to(it)) else panic("there are three causes")
  match cause {
    :resting => "It lost most on the ground."
    :wandering => "It lost most by detours and circles."
    :slower if 2 * @lost_in_silence > @loss.flying =>
      "Much of that went while its tracker was silent."
    :slower => "It lost most by plain slower flying."
  }
}

fn speed_over(stretch: Stretch, seconds: Int) -> Int? {
  if seconds <= 0 { return none }
  ((stretch.to - stretch.from) * mark_meters * 60 + seconds / 2) / seconds
}
