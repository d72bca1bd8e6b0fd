// Aiming with a mouse or a finger: the aim follows it, and letting go tosses.
import ./paint/camera
import ./play
import ./rules/aim { Aim }
import ./rules/vector { Vector }

const double_click_time = 500ms

// The id of the pointer that's down. Any other is ignored until it lifts.
var held: Int? = none

pub fn press(event: PointerEvent) {
  if event.button != 0 or @held is not none or await_second_click.running { return }
  @held = event.id
  follow(event)
}

pub fn follow(event: PointerEvent) {
  if @held is some(id) and id != event.id { return }
  target = camera.to_counter(Vector(event.x, event.y), event.width, event.height)
  play.set_aim(Aim.at(target))
}

// Letting go outside the canvas is how a player changes their mind.
pub fn release(event: PointerEvent) {
  if @held != event.id { return }
  @held = none
  if 0.0 <= event.x <= event.width and 0.0 <= event.y <= event.height { play.toss() }
}

pub fn cancel() { @held = none }

// A click that closes a popup may be half of a double click, whose other half falls on the river.
task notice_presses_on_popups {
  run while play.is_paused

  loop {
    await Window.wait_for(["pointerdown"])
    await_second_click()
  }
}

action await_second_click() {
  restart if running

  await sleep(double_click_time)
}

// A button that's let go in another window may never be reported.
task cancel_on_leaving {
  loop {
    await Window.wait_for(["blur"])
    cancel()
  }
}

task cancel_on_pausing {
  run while play.is_paused

  cancel()
}
