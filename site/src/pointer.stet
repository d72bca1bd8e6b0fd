// A mouse or a finger on the river: the aim follows it, and a press tosses when it's let go.
import ./paint/camera
import ./play
import ./popups
import ./rules/aim { Aim }
import ./rules/vector { Vector }
import ./typing

const double_click_time = 500ms

// The id of the pointer that will toss when it's let go.
var held: Int? = none

var popup_pressed_at: MonotonicTime? = none

// These are all the reasons why a press doesn't begin a toss.
fn begins_toss(event: PointerEvent) -> Bool {
  is_other_button = event.button != 0
  is_other_finger = @held is not none

  // A click that closes a popup may be half of a double click, whose other half falls on the river.
  is_second_click = @popup_pressed_at is some(time) and Clock.monotonic() - time < double_click_time
  not (is_other_button or is_other_finger or is_second_click or typing.is_leaving_by_river)
}

pub fn press(event: PointerEvent) {
  typing.notice_river_press(event.handle)
  if not begins_toss(event) { return }
  @held = event.id
  follow(event)
}

pub fn follow(event: PointerEvent) {
  if @held is some(id) and id != event.id { return }
  if event.touch and typing.is_leaving_by_river { return }
  target = camera.to_counter(Vector(event.x, event.y), event.width, event.height)
  play.set_aim(Aim.at(target))
}

// Letting go outside the canvas is how a player changes their mind.
pub fn release(event: PointerEvent) {
  if @held != event.id { return }
  @held = none
  if 0.0 <= event.x <= event.width and 0.0 <= event.y <= event.height { play.toss() }
}

pub fn cancel() { @held = none }

// A button that's let go in another window may never be reported.
task cancel_on_leaving {
  loop {
    await Window.wait_for(["blur"])
    cancel()
  }
}

task yield_to_popups {
  run while popups.is_open

  cancel()
  loop {
    await Window.wait_for(["pointerdown"])
    @popup_pressed_at = Clock.monotonic()
  }
}
