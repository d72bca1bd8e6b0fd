// The clock, which turns the browser's frames into ticks and passes on what happens in each.
import ./baker
import ./effects
import ./finishing
import ./play
import ./popups
import ./rules/ring { tick }
import ./sound

// A hidden tab gets no frames, so a long gap counts as a short one and nothing burns meanwhile.
const longest_frame_ms = 250.0
const hurried_pace = 3.0

// How many seconds the oil has been flowing for.
pub var time = 0.0

pub var is_hurrying = false

pub fn toggle_hurry() { @is_hurrying = not @is_hurrying }

task stop_hurrying {
  restart on play.switch_count

  @is_hurrying = false
}

fn advance() {
  @time += tick
  effects.advance()
  for event in play.advance() {
    effects.add(event)
    sound.announce(event.happening, play.game.is_success(event.index))
    if play.game.rings[event.index].is_done() { baker.advise_on_arrival(event.index) }
    if play.game.is_over() { finishing.finish() }
  }
}

task keep_time {
  run while not popups.is_open

  var last_frame = await Window.next_frame(), seconds_owed = 0.0
  loop {
    now = await Window.next_frame()
    pace = if @is_hurrying { hurried_pace } else { 1.0 }
    seconds_owed += pace * min(now - last_frame, longest_frame_ms) / 1000.0
    last_frame = now
    while seconds_owed >= tick {
      seconds_owed -= tick
      advance()
    }
  }
}
