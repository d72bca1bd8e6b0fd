// Choosing between the plain dozen and the rush, and among the rushes.
import browser
import icons { Icon }
import ./keys
import ./play
import ./pointer
import ./rules/order { RushNumber, read_rush_number, rush_count }

pub view Ways() {
  live is_rush = play.rush_number is not none

  <div class="ways" role="group" aria-label="Way of playing" on.keydown={keys.keep_space(event)}>
    <button
      aria-label="Plain dozen"
      aria-pressed={not @is_rush}
      on.click={if @is_rush { play.start(none) }}
    >
      <span class="long">"Plain dozen"</span>
      <span class="short">"Plain"</span>
    </button>
    <button
      aria-label="Morning rush"
      aria-pressed={@is_rush}
      on.click={if not @is_rush { play.start_new_rush() }}
    >
      <Icon name={icons.alarm_clock}/>
      <span class="long">"Morning rush"</span>
      <span class="short">"Rush"</span>
    </button>
  </div>
}

pub view RushChooser(number: RushNumber) {
  var is_refused = false

  fn enter(text: Str) {
    // The box can take the focus, and so can another tab or window just before the box opens.
    // Neither is the player's choice to move on, so the number is dropped.
    if play.popup == :box or (play.is_box_due and not document.has_focus()) { return }
    typed = read_rush_number(text)
    @is_refused = typed is none
    if typed is some(chosen) and chosen != number { play.start(chosen) }
  }

  <div class="chooser" on.keydown={keys.keep_space(event)}>
    <label>
      "Rush"
      <input
        id="rush-number"
        aria-label="Rush number"
        inputmode="numeric"
        autocomplete="off"
        value="{number}"
        on.change={enter(value)}
        on.blur={pointer.notice_leaving()}
      />
    </label>
    <button on.click={play.start_new_rush()}>"New orders"</button>
    if @is_refused {
      <p role="alert">"Type a whole number from 1 to {rush_count}."</p>
    }
  </div>
}
