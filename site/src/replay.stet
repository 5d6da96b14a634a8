// Plays the race back.

const playing_ms = 30_000.0

// How far through the race the replay is, from 0 to 1, or none if it hasn't been started.
pub var progress: F64? = none
pub var is_playing = false

task advance {
  run while @is_playing

  var last_frame = await Window.next_frame()
  loop {
    now = await Window.next_frame()

    // A hidden tab gets no frames, and shouldn't skip ahead when it's shown again.
    reached = min(1.0, (@progress else 0.0) + min(now - last_frame, 250.0) / playing_ms)
    last_frame = now
    @progress = reached
    if reached == 1.0 { @is_playing = false }
  }
}

pub fn play_or_pause() {
  if @progress is none or @progress == 1.0 { @progress = 0.0 }
  @is_playing = not @is_playing
}

pub fn seek(share: F64) {
  @progress = share
  @is_playing = false
}

pub fn stop() {
  @progress = none
  @is_playing = false
}
