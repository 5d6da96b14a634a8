// The chosen bird's lost time between the cursors.
import ../account { Account, account_for, ending_warning }
import ../cursors
import ../rules/ledger { Cause, Ledger }
import ../state
import ../words { km, signed, stopwatch }
import ./colors { color_of }

pub view Breakdown() {
  bird = state.race.birds()[state.chosen]

  <section class="paper breakdown bird-{color_of(state.chosen)}" aria-label="Lost time">
    <hgroup>
      <h2><span class="ring"></span>{bird.name}</h2>
      <p class="between">"From {km(cursors.stretch.from)} to {km(cursors.stretch.to)} km"</p>
    </hgroup>
    if account_for(state.race.standings, state.chosen, cursors.stretch) is some(account) {
      <Figures account={account}/>
      for other in account.ended_ahead {
        <p class="caveat">{ending_warning(state.race.birds()[other])}</p>
      }
      <Silences account={account}/>
    }
    if bird.last_mark() < cursors.stretch.to {
      <p class="caveat">
        "Its record gets no further than {km(bird.last_mark())} km, so nothing is measured beyond that."
      </p>
    }
  </section>
}

view Figures(account: Account) {
  total = account.loss.total()

  <div>
    <p class="total">
      <strong>{stopwatch(total.abs())}</strong>
      if total.abs() < 3600 { " min" }
      if total < 0 { " won back" } else { " lost" }
    </p>
    <p class="verdict">{account.verdict()}</p>
  </div>
  <Causes loss={account.loss}/>
  <dl class="details">
    <dt>"Gap to the leader"</dt>
    <dd>"{stopwatch(account.gap_before)} → {stopwatch(account.gap_after)}"</dd>
    if account.speed is some(speed) and account.leader_speed is some(leader_speed) {
      <dt>"Speed toward home"</dt>
      <dd>"{speed} m/min"</dd>
      <dt>"The leader's"</dt>
      <dd>"{leader_speed} m/min"</dd>
    }
  </dl>
}

view Causes(loss: Ledger) {
  full_bar = max(60, Cause.all.sum(cause => loss.due_to(cause).abs()))

  <ul class="causes">
    for cause in Cause.all {
      seconds = loss.due_to(cause)
      <li class="cause-{cause.name}">
        <span>"{cause.label} "</span>
        <strong>{signed(seconds)}</strong>
        <div class="bar">
          <span class.gained={seconds < 0} style.width="{100 * seconds.abs() / full_bar}%"></span>
        </div>
      </li>
    }
  </ul>
}

view Silences(account: Account) {
  if account.silent > 0 {
    <p class="caveat">
      "Its tracker was silent for {stopwatch(account.silent)}. That accounts for {signed(account.lost_in_silence)} "
      "of the slower flying, though nobody saw what it did."
    </p>
  }
  if account.leader_silent > 0 {
    <p class="caveat">
      "The leader's times are estimated for {stopwatch(account.leader_silent)} of tracker silence."
    </p>
  }
}
