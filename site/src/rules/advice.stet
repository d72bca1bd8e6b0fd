// The head baker's advice.
import ./course { Course }
import ./customer { customer_for }
import ./doughnut { Doughnut }
import ./grade { Grade, Verdict }
import ./ring { Ring }
import ./rush { Fate }

// This and `on_rush` are for a game with no ring to speak of yet.
pub table on_river(course: Course) -> Str {
  :butter_bend   => "Point at the oil, and click or let go to toss. Both faces should end near 100."
  :cruller_creek => "Each lane flips in a different place. Minis need less time, and jumbos more."
  :fritter_falls => "A ring can flip three times here. Stay out of the middle, which has a drain."
  :glaze_canyon  => "You can't see far ahead here, so learn from the scores left in the oil."
}

pub fn on_rush(has_begun: Bool) -> Text {
  goal = "Each customer wants two, with both faces near their shade."
  if has_begun { goal } else { "{goal} Toss to start the clock." }
}

table remedy(verdict: Verdict) -> Str {
  :raw or :pale => "Give that face more time, or hotter oil."
  else          => "Give that face less time, or a faster lane."
}

// `number` counts from 1.
pub fn on_ring(ring: Ring, number: Int) -> Text {
  mark = Grade(ring.doughnut)
  percent = ring.doughnut.percent(mark.face)
  words: Text = match ring.stage {
    :lost(:missed, _) => "missed the oil. Toss when the target is white."
    :lost(:drained, _) => "went down a drain. Try another lane."
    _ if mark.verdict == :golden => "is golden on both faces. Lovely!"
    _ if ring.doughnut.browning(:second) == 0 => "never flipped. Pick a lane with a ramp ahead."
    else =>
      "is {mark.verdict.name} on its {mark.face.name} face, at {percent}. {remedy(mark.verdict)}"
  }

  "Number {number} {words}"
}

// In a rush, a doughnut that's boxed is judged by the orders, and not by how golden it is.
pub fn on_serving(doughnut: Doughnut, fate: Fate, number: Int) -> Text {
  faces = "{doughnut.percent(:first)}/{doughnut.percent(:second)}"
  words: Text = match fate {
    :served(order, points) =>
      "went to {customer_for(order).called}, order {order + 1}, for {points} points."
    :spare(:suits_no_shade) if doughnut.browning(:second) == 0 =>
      "is spare: it never flipped, so it suits no shade."
    :spare(:suits_no_shade) => "is spare: at {faces}, it suits no shade."
    :spare(:full) => "is spare: the orders that it suits are full."
    :spare(:gone) => "is spare: its customers have gone."
    :spare(:full_or_gone) => "is spare: the orders that it suits are full or gone."
  }

  "Number {number} {words}"
}

// The face that has browned may be underneath, so the player has to be told.
pub fn on_take_back(doughnut: Doughnut, number: Int) -> Text {
  (first, second) = (doughnut.percent(:first), doughnut.percent(:second))
  if first == 0 and second == 0 { return "Number {number} came back." }
  "Number {number} came back at {first}/{second}, and keeps that browning."
}
