// Typing a rush's number: when what's typed counts, and how a press on the river leaves the field.
import browser
import ./finishing
import ./popups
import ./rules/order { RushNumber }

const field_id = "rush-number"

// When the field last lost the focus, by the browser's own stamp on that event.
var left_at: F64? = none

// The latest press on the river began in the midst of typing, so it only leaves the field.
pub var is_leaving_by_river = false

// `on.enter` is sent what was typed, once it counts.
pub view NumberField(number: RushNumber, on.enter: Text) {
  <label>
    "Rush"
    <input
      id={field_id}
      aria-label="Rush number"
      inputmode="numeric"
      autocomplete="off"
      value="{number}"
      on.change={if is_entered_by_choice() { on.enter(value) }}
      on.blur={@left_at = time_of(event.handle)}
    />
  </label>
}

// A number counts on Enter, or when the player leaves the field. The browser also reports it when
// the box takes the focus, or another tab does just before the box opens. Neither is a choice to
// move on, so the number is dropped.
fn is_entered_by_choice() -> Bool {
  is_taken_by_box = popups.shown == :box
  is_taken_by_other_tab = finishing.is_box_due and not document.has_focus()
  not is_taken_by_box and not is_taken_by_other_tab
}

fn time_of(handle: EventHandle) -> F64? { browser.event_of(handle)?.time_stamp }

// If something has been typed, Stet takes the focus from the field before the river hears of a
// mouse's press. So it isn't enough to ask where the focus is now.
fn had_focus_at(time: F64) -> Bool {
  document.active_element?.id == field_id or (@left_at is some(left) and left >= time)
}

pub fn notice_river_press(handle: EventHandle) {
  @is_leaving_by_river = time_of(handle) is some(time) and had_focus_at(time)
}

// Left to itself, the browser would stay in the field after a finger's drag. It could also go on to
// press a button of the question that a new number raises, or take the focus from it.
pub fn finish_leaving(handle: EventHandle) {
  if not @is_leaving_by_river { return }
  if browser.event_of(handle) is some(event) { event.prevent_default() }
  Window.focus("river")
}
