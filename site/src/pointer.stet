// Aiming with a mouse or a finger: the aim follows it, and letting go tosses.
import browser
import ./paint/camera
import ./play
import ./rules/aim { Aim }
import ./rules/vector { Vector }

const double_click_time = 500ms

// The id of the pointer that's down. Any other is ignored until it lifts.
var held: Int? = none

// The latest press began in the midst of typing a rush's number, so it only leaves that field.
var was_typing = false

// If something has been typed, a mouse's press leaves the field just before the river hears of it.
// So this runs until the browser has finished with that one event.
pub action notice_leaving() {
  restart if running

  await sleep(0ms)
}

// Left to itself, the browser would stay in the field after a finger's drag. It could also go on to
// press a button of the question that a new number raises, or take the focus from it.
pub fn leave_field(handle: EventHandle) {
  if not @was_typing { return }
  if browser.event_of(handle) is some(event) { event.prevent_default() }
  Window.focus("river")
}

pub fn press(event: PointerEvent) {
  @was_typing = document.active_element?.id == "rush-number" or notice_leaving.running
  if event.button != 0 or @held is not none or await_second_click.running or @was_typing { return }
  @held = event.id
  follow(event)
}

pub fn follow(event: PointerEvent) {
  if @held is some(id) and id != event.id { return }
  if event.touch and @was_typing { return }
  target = camera.to_counter(Vector(event.x, event.y), event.width, event.height)
  play.set_aim(Aim.at(target))
}

// Letting go outside the canvas is how a player changes their mind.
pub fn release(event: PointerEvent) {
  if @held != event.id { return }
  @held = none
  if 0.0 <= event.x <= event.width and 0.0 <= event.y <= event.height { play.toss() }
}

pub fn cancel() { @held = none }

// A click that closes a popup may be half of a double click, whose other half falls on the river.
task notice_presses_on_popups {
  run while play.is_paused

  loop {
    await Window.wait_for(["pointerdown"])
    await_second_click()
  }
}

action await_second_click() {
  restart if running

  await sleep(double_click_time)
}

// A button that's let go in another window may never be reported.
task cancel_on_leaving {
  loop {
    await Window.wait_for(["blur"])
    cancel()
  }
}

task cancel_on_pausing {
  run while play.is_paused

  cancel()
}
