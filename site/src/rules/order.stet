// What the six customers of a rush want, and by when.
import ./doughnut { Doughnut, Face, Percent }
import ./grade { Points, points_against }
import ./ring { ticks_per_second }

pub const order_count = 6
pub const order_size = 2
pub const rush_count = 90

// Customers refuse a doughnut that's worth less than this.
pub const least_accepted = 70

// An order's place in the queue. The player counts them from 1.
pub type Order = Int where 0 <= it < order_count
pub type RushNumber = Int where 1 <= it <= rush_count

pub table Shade | label: Str | percent: Percent {
  blond         | "Blond"    | 75
  golden        | "Golden"   | 100
  toasty        | "Toasty"   | 125
}

pub fn due_ticks(order: Order) -> Int {
  claim result == [25, 30, 35, 40, 45, 50][order] * ticks_per_second

  (25 + 5 * order) * ticks_per_second
}

spec fn Shade.distance(self, doughnut: Doughnut, face: Face) -> Int {
  (doughnut.percent(face) - @percent).abs()
}

pub fn Shade.worse_face(self, doughnut: Doughnut) -> Face {
  claim every face: Face { @distance(doughnut, result) >= @distance(doughnut, face) }

  grade.worse_face(doughnut, @percent)
}

pub fn Shade.points(self, doughnut: Doughnut) -> Points {
  spec furthest =
    max((doughnut.percent(:first) - @percent).abs(), (doughnut.percent(:second) - @percent).abs())
  claim result == (if furthest <= 5 { 100 } else { max(100 - 2 * (furthest - 5), 0) })

  // A good face never gets a bad one past a customer.
  claim (result >= least_accepted)
    == (every face: Face { @percent - 20 <= doughnut.percent(face) <= @percent + 20 })

  points_against(doughnut.percent(@worse_face(doughnut)), @percent)
}

const arrangements = arrange()

// Each queue is lengthened by every shade in turn, which keeps them in alphabetical order.
fn arrange() -> List<List<Shade>> {
  var queues: List<List<Shade>> = [[]]
  for _ in 0..order_count {
    queues = queues.flat_map(queue => {
      wanted = Shade.all.filter(shade => queue.count(other => other == shade) < 2)
      wanted.map(shade => queue + [shade])
    })
  }

  queues
}

pub fn shade_of(number: RushNumber, order: Order) -> Shade {
  claim never panics

  arrangements[number - 1][order]
}

pub fn read_rush_number(text: Str) -> RushNumber? { RushNumber.of(try text.trim().to_int()) }

// Each of the 89 draws gives one of the 89 other rushes.
pub fn other_rush(current: RushNumber, draw: Int) -> RushNumber {
  require 0 <= draw < rush_count - 1

  claim result != current

  (current + draw) % rush_count + 1
}
