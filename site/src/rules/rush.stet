// Serving a rush: which order each boxed doughnut goes to.
import ./doughnut { Doughnut, Face }
import ./grade { Points }
import ./order { Order, RushNumber, due_ticks, least_accepted, order_count, order_size, shade_of }
import ./record { Score }
import ./ring { Ring }

must only panic explicitly

// Why a doughnut is spare. All but the first speak of the orders that it suits.
pub type Reason = suits_no_shade | full | gone | full_or_gone

pub type Fate = served(order: Order, points: Points) | spare(Reason)

// `fates` is in tray order, and has none for a ring that isn't in the box. Other files can't write
// it, so a rush changes only by `serve`.
pub type Rush { pub readonly number: RushNumber, pub readonly fates: List<Fate?> }
  claim @fates.size == 12
  claim every order: Order { @fates.count(fate => is_with(fate, order)) <= 2 }

pub fn Rush.new(number: RushNumber) -> Rush {
  claim result.number == number and every fate in result.fates { fate is none }

  Rush { number, fates: List.filled(12, none) }
}

pub fn is_with(fate: Fate?, order: Order) -> Bool {
  claim result == (any points: Points { fate == some(Fate.served(order, points)) })

  fate is some(:served(taker, _)) and taker == order
}

pub fn earnings(fate: Fate?) -> Points {
  if fate is some(:served(_, points)) { points } else { 0 }
}

pub fn Rush.score(self) -> Score {
  claim never panics
  claim result == @fates.sum(fate => if fate is some(:served(_, points)) { Int(points) } else { 0 })

  @fates.sum(fate => Int(earnings(fate)))
}

pub fn Rush.is_full(self, order: Order) -> Bool {
  @fates.count(fate => is_with(fate, order)) >= order_size
}

pub fn Rush.is_open(self, order: Order, ticks: Int) -> Bool {
  spec has_room = @fates.count(fate => is_with(fate, order)) < 2
  claim result == (has_room and not (ticks > due_ticks(order)))

  ticks <= due_ticks(order) and not @is_full(order)
}

// What an order would give for a doughnut, if it took it.
pub fn Rush.offer(self, order: Order, doughnut: Doughnut) -> Points {
  // Nobody takes a doughnut with a face that's more than 20 from the shade that they ordered.
  spec wanted = shade_of(@number, order).percent
  claim (result >= 70) == (every face: Face { (doughnut.percent(face) - wanted).abs() <= 20 })
  claim result == shade_of(@number, order).points(doughnut)

  shade_of(@number, order).points(doughnut)
}

// Whether an order would take a doughnut, and has a better right to it than whoever got it.
spec fn Rush.outbids(self, order: Order, doughnut: Doughnut, fate: Fate) -> Bool {
  offer = @offer(order, doughnut)
  match fate {
    :served(taker, points) => offer > points or (offer == points and order < taker)
    :spare(_) => offer >= 70
  }
}

// All that serving may do, when the clock stands at `ticks`.
pub spec fn serves_fairly(before: Rush, after: Rush, rings: [Ring], ticks: Int) -> Bool {
  is_for_good = every i in 0..12 { before.fates[i] is none or after.fates[i] == before.fates[i] }
  is_on_time = every i in 0..12 {
    if before.fates[i] is none and after.fates[i] is some(:served(order, _)) {
      ticks <= due_ticks(order)
    }
  }

  // An order with a better right was late, or had been filled without any ring behind this one.
  goes_to_best = every i in 0..12 {
    every order: Order {
      if before.fates[i] is none and after.fates[i] is some(fate) {
        took_later = any j in i + 1..12 {
          before.fates[j] is none and is_with(after.fates[j], order)
        }

        was_open = after.is_open(order, ticks) or took_later
        not (was_open and before.outbids(order, rings[i].doughnut, fate))
      }
    }
  }

  after.number == before.number and is_for_good and is_on_time and goes_to_best
}

// Serves each ring that has been boxed since the last call, in tray order.
pub fn Rush.serve(edit self, rings: [Ring], ticks: Int) {
  require rings.size == 12

  claim never panics
  claim serves_fairly(old self, self, rings, ticks)
  claim every i in 0..12 {
    (@fates[i] is not none) == (old @fates[i] is not none or rings[i].stage is :boxed)
  }

  claim every i in 0..12 {
    if old @fates[i] is none and @fates[i] is some(:served(order, points)) {
      points == @offer(order, rings[i].doughnut) and points >= 70
    }
  }

  for index, ring in rings {
    if ring.stage is :boxed and @fates[index] is none {
      @fates[index] = @fate_for(ring.doughnut, ticks)
    }
  }
}

fn Rush.fate_for(self, doughnut: Doughnut, ticks: Int) -> Fate {
  claim if result is :served(order, points) {
    @is_open(order, ticks) and points == @offer(order, doughnut) and points >= 70
  }

  claim every order: Order {
    not (@is_open(order, ticks) and @outbids(order, doughnut, result))
  }

  var best: Fate? = none, needed = least_accepted
  for order in 0..order_count {
    offer = @offer(order, doughnut)
    if offer >= needed and @is_open(order, ticks) {
      best = :served(order, offer)
      needed = offer + 1
    }
  }

  best else :spare(@why_spare(doughnut))
}

// No order that the doughnut suits is open, so one that isn't full has gone.
fn Rush.why_spare(self, doughnut: Doughnut) -> Reason {
  var is_any_full = false, has_any_gone = false
  for order in 0..order_count {
    if @offer(order, doughnut) < least_accepted { continue }
    if @is_full(order) { is_any_full = true } else { has_any_gone = true }
  }

  match (is_any_full, has_any_gone) {
    (false, false) => :suits_no_shade
    (true, false) => :full
    (false, true) => :gone
    (true, true) => :full_or_gone
  }
}
