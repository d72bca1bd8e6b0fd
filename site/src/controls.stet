// The bar below the river: the two sliders, the buttons and the tally.
import icons { Icon }
import ./clock
import ./keys
import ./play
import ./popups
import ./rules/aim { Aim, widest_angle }

pub view Controls() {
  <div class="controls">
    <Sliders/>
    <div class="buttons" on.keydown={keys.keep_space(event)}>
      <TossButton/>
      <TakeBackButton/>
      <div class="icons">
        <IconButton
          label="Fast forward"
          aria-pressed={clock.is_hurrying}
          on.click={clock.toggle_hurry()}
        >
          <Icon name={icons.fast_forward}/>
        </IconButton>
        <IconButton label="Open the box" on.click={popups.open_box()}>
          <Icon name={icons.package_open}/>
        </IconButton>
        <IconButton label="Start again" on.click={play.start_again()}>
          <Icon name={icons.rotate_ccw}/>
        </IconButton>
      </div>
    </div>
    <Tally/>
  </div>
}

pub view IconButton(label: Str, children: view(), ...button) {
  <button class="icon" aria-label={label} data-tip={label} ...>children()</button>
}

view Sliders() {
  <label class="slider">
    <span>"Angle " <b>"{play.aim.angle.to_fixed(1)}°"</b></span>
    <input
      type="range"
      aria-label="Angle"
      min={-widest_angle}
      max={widest_angle}
      step="0.5"
      value={play.aim.angle}
      on.keydown={keys.keep_arrows(event)}
      on.input={play.set_aim(Aim(value, play.aim.strength))}
    />
  </label>
  <label class="slider">
    <span>"Strength " <b>{play.aim.strength.to_fixed(1)}</b></span>
    <input
      type="range"
      aria-label="Strength"
      min="0"
      max="100"
      step="0.5"
      value={play.aim.strength}
      on.keydown={keys.keep_arrows(event)}
      on.input={play.set_aim(Aim(play.aim.angle, value))}
    />
  </label>
}

view TossButton() {
  live next_cut = play.game.next_cut()

  <button class="primary toss" disabled={@next_cut is none} on.click={play.toss()}>
    if @next_cut is some(cut) { "Toss a {cut.name}" } else { "All tossed" }
  </button>
}

view TakeBackButton() {
  // The focus goes to the river, since this button is then disabled and the next step is a toss.
  fn take_back() {
    play.take_back()
    Window.focus("river")
  }

  <button
    class="take-back"
    aria-label="Take back"
    aria-describedby="take-backs-left"
    disabled={play.game.fetchable() is none}
    on.click={take_back()}
  >
    "Take back"
    <small id="take-backs-left">
      if play.game.taken_back is none { "1 left" } else { "spent" }
    </small>
  </button>
}

view Tally() {
  live tally = play.game.tally()

  <dl class="tally">
    <div><dt>"Waiting"</dt><dd>{@tally.waiting}</dd></div>
    <div><dt>"Floating"</dt><dd>{@tally.floating}</dd></div>
    <div><dt>"Boxed"</dt><dd>{@tally.boxed}</dd></div>
    <div><dt>"Lost"</dt><dd>{@tally.lost}</dd></div>
    <div class="score"><dt>"Score"</dt><dd>{play.game.score()}</dd></div>
  </dl>
}
