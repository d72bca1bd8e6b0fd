// The splashes and words that are on the river just now. paint/effects.stet draws them.
import ./paint/effects { Effect, effect_seconds }
import ./play
import ./rules/ring { Event, tick }

pub var showing = List<Effect>()

pub fn add(event: Event) { @showing.push(Effect { event }) }

pub fn advance() {
  for edit effect in @showing { effect.age += tick }
  @showing.retain(effect => effect.age < effect_seconds)
}

task clear {
  restart on play.switch_count

  @showing.clear()
}
