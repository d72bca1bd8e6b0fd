// Choosing between the plain dozen and the rush, and among the rushes.
import icons { Icon }
import ./keys
import ./play
import ./rules/order { RushNumber, read_rush_number, rush_count }
import ./typing { NumberField }

pub view Ways() {
  live is_rush = play.rush_number is not none

  <div class="ways" role="group" aria-label="Way of playing" on.keydown={keys.keep_space(event)}>
    <button
      aria-label="Plain dozen"
      aria-pressed={not @is_rush}
      on.click={if @is_rush { play.start(none) }}
    >
      <span class="long">"Plain dozen"</span>
      <span class="short">"Plain"</span>
    </button>
    <button
      aria-label="Morning rush"
      aria-pressed={@is_rush}
      on.click={if not @is_rush { play.start_new_rush() }}
    >
      <Icon name={icons.alarm_clock}/>
      <span class="long">"Morning rush"</span>
      <span class="short">"Rush"</span>
    </button>
  </div>
}

pub view RushChooser(number: RushNumber) {
  var is_refused = false

  fn enter(text: Str) {
    typed = read_rush_number(text)
    @is_refused = typed is none
    if typed is some(chosen) and chosen != number { play.start(chosen) }
  }

  <div class="chooser" on.keydown={keys.keep_space(event)}>
    <NumberField number={number} on.enter={enter(value)}/>
    <button on.click={play.start_new_rush()}>"New orders"</button>
    if @is_refused {
      <p role="alert">"Type a whole number from 1 to {rush_count}."</p>
    }
  </div>
}
