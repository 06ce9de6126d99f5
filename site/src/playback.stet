// Plays the log, by moving the picked instant along.
import ./viewport

// The instant crosses the view in this many milliseconds, but never goes slower than the log did.
const crossing_time = 40_000.0

// A hidden tab gets no frames, so a long wait between two counts as a short one.
const longest_frame = 250.0

pub var is_playing = false

pub fn toggle() {
  if not @is_playing and viewport.is_at_end { viewport.pick(viewport.bounds.whole.from) }
  @is_playing = not @is_playing
}

pub fn pause() { @is_playing = false }

task play {
  run while @is_playing

  var last_frame = await Window.next_frame()
  while not viewport.is_at_end {
    now = await Window.next_frame()
    speed = max(1.0, F64(viewport.span.length()) / crossing_time)
    viewport.advance((min(now - last_frame, longest_frame) * speed).round().to_int_clamped())
    last_frame = now
  }

  @is_playing = false
}
