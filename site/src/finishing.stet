// The end of a dozen: its record is saved at once, and its box opens a moment later.
import ./play
import ./popups
import ./records

// This lets the player see the last doughnut arrive.
const pause_before_box = 1200ms

// The dozen has ended, and the player has neither seen its box nor moved on.
pub var is_box_due = false

pub fn finish() {
  records.submit(play.course, play.game)
  @is_box_due = true
}

task call_off_box {
  restart on play.switch_count, popups.shown == :box

  @is_box_due = false
}

task present_box {
  run while @is_box_due and not popups.is_open

  await sleep(pause_before_box)
  popups.open_box()
}
