import ./doughnut { Doughnut }

fn review_after(first_seconds: F64, second_seconds: F64) -> Text {
  var doughnut = Doughnut(:classic)
  doughnut.fry(first_seconds, 180.0)
  doughnut.flip()
  doughnut.fry(second_seconds, 180.0)
  review(Ring { doughnut, stage: :boxed }, 3)
}

test "the advice is about the worse face" {
  expect review_after(6.0, 6.0) == "Number 3 is golden on both faces. Lovely!"
  expect review_after(6.0, 0.0) == "Number 3 never flipped. Pick a lane with a ramp ahead."
  expect review_after(6.0, 3.0)
    == "Number 3 is pale on its second face, at 50. Give that face more time, or hotter oil."
  expect review_after(9.0, 5.0)
    == "Number 3 is dark on its first face, at 150. Give that face less time, or a faster lane."
}

test "a ring that flipped as soon as it landed isn't said never to have flipped" {
  expect review_after(0.01, 6.0).starts_with("Number 3 is raw on its first face, at 0.")
}

test "a raw face needs more time, and a burnt one less" {
  expect review_after(6.0, 1.5)
    == "Number 3 is raw on its second face, at 25. Give that face more time, or hotter oil."
  expect review_after(6.0, 10.5)
    == "Number 3 is burnt on its second face, at 175. Give that face less time, or a faster lane."
}
