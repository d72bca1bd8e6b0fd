import ./fixtures { ramp_river, straight_river }
import ./river { Lane, Ramp }
import ./vector { Circle }

fn journey(river: River, aim: Aim, crowding: Crowding = Crowding {}) -> (Ring, List<Happening>) {
  var ring = Ring { doughnut: Doughnut(:classic), stage: :flying(aim, 0.0) }
  var happenings = List<Happening>()
  while not ring.is_done() {
    if ring.advance(river, crowding) is some((happening, _)) { happenings.push(happening) }
  }

  (ring, happenings)
}

fn faces(ring: Ring) -> List<Int> { Face.all.map(face => Int(ring.doughnut.percent(face))) }

// This lands 100 from the source and skids 2 more, which leaves 6.98 of a classic's 6 seconds.
const gentle_toss = Aim(0.0, 10.0)

test "with nothing to flip it, a ring is boxed with one face raw" {
  (ring, happenings) = journey(straight_river(), gentle_toss)
  expect happenings == [:splashed, :boxed]
  expect faces(ring) == [116, 0]
}

test "a ramp flips a ring, and neither face browns in the air" {
  (ring, happenings) = journey(ramp_river(), gentle_toss)
  expect happenings == [:splashed, :flipped, :boxed]

  // It has 2.98 seconds before the ramp, half a second in the air and 3.5 after.
  expect faces(ring) == [49, 58]
}

test "cool oil slows both faces, and a hot pool speeds up both" {
  river = ramp_river()

  // Twenty degrees halves 49.7 and 58.3.
  expect faces(journey(river, gentle_toss, Crowding { cooling: 20.0 }).0) == [24, 29]

  // Sixteen degrees multiplies them by 1.74. This river's speed makes up for the pool's slowing.
  all_pool = River { ..river, speed: 100.0 / 0.65, pools: [Circle(600.0, 340.0, 900.0)] }
  expect faces(journey(all_pool, gentle_toss).0) == [86, 101]
}

test "a ramp doesn't flip a ring that passes beside it or lands beyond it" {
  expect journey(ramp_river(lane: Lane(0.2, 1.0)), gentle_toss).1 == [:splashed, :boxed]
  expect journey(ramp_river(), Aim(0.0, 41.0)).1 == [:splashed, :boxed]
}

test "dough that misses the oil is lost, and stays raw" {
  (ring, happenings) = journey(straight_river(), Aim(30.0, 30.0))
  expect happenings == [:lost(:missed)]
  expect faces(ring) == [0, 0] and ring.splash is none
}

test "dough that lands at the very edge slides in clear of the bank" {
  var ring = Ring { doughnut: Doughnut(:classic), stage: :flying(Aim(19.0, 10.0), 9.0) }
  for _ in 0..2 { _ = ring.advance(straight_river()) }
  expect ring.stage is :frying(body) and body.position.y.is_near(390.0, 0.01)
}

test "a whirlpool holds a ring for a while, flips it once and lets it go" {
  river = River { ..straight_river(), whirlpools: [Circle(600.0, 340.0, 45.0)] }
  (ring, happenings) = journey(river, gentle_toss)
  expect happenings == [:splashed, :flipped, :boxed]

  // It takes 2.53 seconds to reach the rim, and goes round for 1.5 more.
  expect faces(ring)[0] == 67
}

test "a ring that's bumped back over a ramp or a whirlpool isn't flipped by it again" {
  with_whirlpool = River { ..straight_river(), whirlpools: [Circle(600.0, 340.0, 45.0)] }
  for river in [ramp_river(), with_whirlpool] {
    var ring = Ring { doughnut: Doughnut(:classic), stage: :flying(gentle_toss, 0.0) }
    var happenings = List<Happening>(), shove = Vector {}, has_gone_back = false
    for _ in 0..20 * ticks_per_second {
      if ring.advance(river, Crowding { shove }) is some((happening, _)) {
        happenings.push(happening)
      }

      :frying(body) = ring.stage else continue
      if body.position.x > 750.0 and not has_gone_back { shove = Vector(-10.0, 0.0) }
      if body.position.x < 550.0 and shove.x < 0.0 {
        shove = Vector {}
        has_gone_back = true
      }
    }

    expect has_gone_back and happenings == [:splashed, :flipped, :boxed]
  }
}

test "a second ramp puts the first face back in the oil" {
  ramps = [300.0, 600.0].map(along => Ramp { along, lane: Lane(-1.0, 1.0) })

  // The first face has 1.98 seconds and then 1.5 more, and the second has the 2.5 between.
  expect faces(journey(River { ..straight_river(), ramps }, gentle_toss).0) == [58, 41]
}

test "a ring tumbles clear over a ramp or a drain that comes just after a flip" {
  ramps = [400.0, 430.0].map(along => Ramp { along, lane: Lane(-1.0, 1.0) })
  river = River { ..straight_river(), ramps, drains: [Circle(625.0, 340.0, 15.0)] }
  expect journey(river, gentle_toss).1 == [:splashed, :flipped, :boxed]
}

test "a second whirlpool holds a ring for as long as the first did, and flips it back" {
  whirlpools = [450.0, 800.0].map(x => Circle(x, 340.0, 45.0))
  river = River { ..straight_river(), whirlpools }
  var ring = Ring { doughnut: Doughnut(:classic), stage: :flying(gentle_toss, 0.0) }
  var ticks_held = [0, 0]
  for _ in 0..20 * ticks_per_second {
    for i, face in Face.all {
      if ring.doughnut.down == face
          and ring.stage is :frying(body)
          and whirlpools[i].has(body.position) {
        ticks_held[i] += 1
      }
    }

    _ = ring.advance(river)
  }

  expect ticks_held.all(ticks => (F64(ticks) * tick).is_near(1.5, 0.01))
  expect ring.stage is :boxed and ring.doughnut.down == :first
}

test "a drain takes a ring that floats over it, and not one that passes by" {
  in_the_way = River { ..straight_river(), drains: [Circle(600.0, 350.0, 25.0)] }
  to_one_side = River { ..straight_river(), drains: [Circle(600.0, 380.0, 25.0)] }
  expect journey(in_the_way, gentle_toss).1 == [:splashed, :lost(:drained)]
  expect journey(to_one_side, gentle_toss).1 == [:splashed, :boxed]
}

test "a ring that tumbles out of one whirlpool into another is held by that one too" {
  whirlpools = [450.0, 510.0].map(x => Circle(x, 340.0, 30.0))
  (ring, happenings) = journey(River { ..straight_river(), whirlpools }, gentle_toss)
  expect happenings == [:splashed, :flipped, :flipped, :boxed]

  // The second face is down for just the 1.5 seconds of the second whirlpool.
  expect faces(ring)[1] == 25
}

test "a ramp or a drain works on a ring that's going round a whirlpool" {
  river = River { ..straight_river(), whirlpools: [Circle(600.0, 340.0, 45.0)] }

  // The ring comes in at the west, and its first quarter turn takes it through (600, 309).
  ramps: List<Ramp> = [Ramp { along: 400.0, lane: Lane(-1.0, -0.3) }]
  expect journey(River { ..river, ramps }, gentle_toss).0.doughnut.percent(:first) == 47
  drains: List<Circle> = [Circle(600.0, 309.0, 10.0)]
  expect journey(River { ..river, drains }, gentle_toss).1 == [:splashed, :lost(:drained)]
}
