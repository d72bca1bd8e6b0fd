// Splashes, puffs of flour and the words that pop up when something happens.
import browser
import math { tau }
import ../rules/customer { customer_for }
import ../rules/game { Game }
import ../rules/grade { Grade }
import ../rules/ring { Event }
import ../rules/vector { Vector }
import ./pen { Pen, caption, disc, hoop, line, scatter }

pub const effect_seconds = 1.6
const burst_seconds = 0.7

pub data Effect { event: Event, age: F64 = 0.0 }

pub fn draw(pen: Pen, game: Game, effect: Effect) {
  match effect.event.happening {
    :splashed => {
      draw_ripples(pen, effect)
      draw_spray(pen, effect, 62.0, "#ffeaa0")
    }
    :flipped => draw_spray(pen, effect, 38.0, "#fff6d5")
    :boxed => {
      is_success = game.is_success(effect.event.index)
      if is_success { draw_sprinkles(pen, effect) }
      color = if is_success { "#ffd95e" } else { "#fff" }
      draw_words(pen, effect, outcome(game, effect.event.index), color)
    }
    :lost(:missed) => {
      draw_spray(pen, effect, 50.0, "#fffaeb")
      draw_words(pen, effect, "Splat!", "#ff8a7a")
    }
    :lost(:drained) => draw_words(pen, effect, "Glug!", "#ff8a7a")
  }
}

fn outcome(game: Game, index: Int) -> Text {
  match game.fate(index) {
    some(:served(order, points)) => "{customer_for(order).called} +{points}"
    some(:spare(_)) => "Spare"
    none => "{Grade(game.rings[index].doughnut).verdict.label} +{game.points(index)}"
  }
}

// This goes quickly at first from 0 to 1, and is none once a burst would be over.
fn Effect.spread(self) -> F64? {
  if @age < burst_seconds { 1.0 - (1.0 - @age / burst_seconds).powi(2) } else { none }
}

fn draw_ripples(pen: Pen, effect: Effect) {
  spread = effect.spread() else return
  color = "rgb(255 248 215 / {(1.0 - spread).to_fixed(2)})"
  for reach in [20.0, 38.0] {
    hoop(pen, effect.event.position, 18.0 + reach * spread, 3.0, color)
  }
}

fn draw_spray(pen: Pen, effect: Effect, reach: F64, color: Str) {
  spread = effect.spread() else return
  for drop in 0..16 {
    distance = 14.0 + reach * spread * scatter(drop, effect.event.index)
    center = effect.event.position + Vector.at_angle(tau * F64(drop) / 16.0) * distance
    disc(pen, center, 5.0 * (1.0 - spread), color)
  }
}

fn draw_sprinkles(pen: Pen, effect: Effect) {
  spread = effect.spread() else return
  for i in 0..36 {
    start = effect.event.position + Vector.at_angle(F64(i)) * (130.0 * spread * scatter(i, 7))
    tip = start + Vector.at_angle(F64(i * i) + 5.0 * spread) * 9.0
    line(pen, [start, tip], 5.0 - 4.0 * spread.powi(4), "hsl({i * 67} 90% 68%)")
  }
}

fn draw_words(pen: Pen, effect: Effect, words: Str, color: Str) {
  pen.global_alpha = min(3.0 * (effect_seconds - effect.age), 1.0)
  caption(pen, words, effect.event.position, 22, color, above: 30.0 + 60.0 * effect.age.sqrt())
  pen.global_alpha = 1
}
