// Who places each order, and how their wait is going.
import ./order { Order, due_ticks }
import ./ring { ticks_per_second }
import ./rush { Rush }

const fretful_seconds = 5

pub table Customer | called: Str {
  rabbit           | "Hops"
  cat              | "Kit"
  frog             | "Fern"
  pig              | "Pip"
  owl              | "Otto"
  bear             | "Bea"
}

pub type Mood = waiting | fretting | served | gone

pub fn customer_for(order: Order) -> Customer { Customer.all[order] }

// This is rounded up, so it reaches 0 only at the deadline.
pub fn seconds_left(order: Order, ticks: Int) -> Int {
  max(due_ticks(order) - ticks, 0).ceil_div(ticks_per_second)
}

// The clock stops when a rush is over, so nobody stays on to wait.
pub fn mood_of(rush: Rush, order: Order, ticks: Int, is_over: Bool) -> Mood {
  claim (result is :waiting | :fretting) == (rush.is_open(order, ticks) and not is_over)
  claim (result == :served) == rush.is_full(order)

  if rush.is_full(order) { return :served }
  if is_over or ticks > due_ticks(order) { return :gone }
  if seconds_left(order, ticks) <= fretful_seconds { :fretting } else { :waiting }
}

test "the first customer frets from 20 seconds, and goes just after 25" {
  times = [0, 2399, 2400, 2999, 3000, 3001]
  expect times.map(ticks => seconds_left(0, ticks)) == [25, 6, 5, 1, 0, 0]
  expect times.map(ticks => mood_of(Rush(1), 0, ticks, false))
    == [:waiting, :waiting, :fretting, :fretting, :fretting, :gone]
}
