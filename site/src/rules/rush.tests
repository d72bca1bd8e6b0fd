import ./fixtures { browned }
import ./ring { ticks_per_second }

const second = ticks_per_second

// Boxes doughnuts with these faces all at once, and says what became of each.
fn box(edit rush: Rush, faces: [(Int, Int)], ticks: Int = 15 * second) -> Text {
  start = rush.fates.count(fate => fate is not none)
  var rings = List.filled(12, Ring { doughnut: Doughnut(:classic) })
  for i, (one, other) in faces {
    rings[start + i] = Ring { doughnut: browned(one, other), stage: :boxed }
  }

  rush.serve(rings, ticks)
  rush.fates[start..start + faces.size].map(describe).join(", ")
}

fn describe(fate: Fate?) -> Text {
  match fate {
    some(:served(order, points)) => "{order + 1} for {points}"
    some(:spare(reason)) => reason.name
    none => "not served"
  }
}

fn box_first(number: RushNumber, faces: (Int, Int), ticks: Int = 15 * second) -> Text {
  var rush = Rush(number)
  box(edit rush, [faces], ticks: ticks)
}

test "a doughnut goes to the order that gives most, or in a tie to the one due first" {
  expect box_first(1, (90, 90)) == "3 for 90"
  expect box_first(1, (85, 90)) == "1 for 80"
  expect box_first(90, (85, 90)) == "3 for 80"
}

test "customers take 70 points, and refuse less" {
  expect box_first(1, (145, 130)) == "5 for 70"
  var rush = Rush(1)
  expect box(edit rush, [each((146, 130), (75, 125))]) == "suits_no_shade"
  expect rush.score() == 0
}

test "an order is open at its deadline, and not a tick later" {
  expect box_first(45, (75, 75), ticks: 35 * second) == "3 for 100"
  expect box_first(45, (75, 75), ticks: 35 * second + 1) == "6 for 100"
  expect box_first(45, (75, 75), ticks: 50 * second) == "6 for 100"
  expect box_first(45, (75, 75), ticks: 50 * second + 1) == "gone"
}

test "doughnuts that are boxed together are served in tray order, even if a later one is better" {
  var rush = Rush(1)
  expect box(edit rush, [(60, 60), (62, 62), (64, 64), (66, 66), (75, 75)])
    == "1 for 80, 1 for 84, 2 for 88, 2 for 92, full"
  expect rush.score() == 344
}

test "a doughnut falls back on its second-best shade" {
  var rush = Rush(1)
  expect box(edit rush, List.filled(5, (90, 90))).ends_with("4 for 90, 1 for 80")
}

test "an order that expires half filled keeps its doughnut, and a full one isn't said to be gone" {
  var rush = Rush(1)
  _ = box(edit rush, List.filled(3, (75, 75)) + List.filled(4, (125, 125)))
  expect box(edit rush, [(75, 75), (100, 100), (125, 125)], ticks: 60 * second)
    == "full_or_gone, gone, full"
  expect rush.score() == 700
}
