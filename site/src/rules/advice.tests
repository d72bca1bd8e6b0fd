import ./fixtures { browned }

fn advice_after(first_seconds: F64, second_seconds: F64) -> Text {
  var doughnut = Doughnut(:classic)
  doughnut.fry(first_seconds, 180.0)
  doughnut.flip()
  doughnut.fry(second_seconds, 180.0)
  on_ring(Ring { doughnut, stage: :boxed }, 3)
}

test "the advice is about the worse face" {
  expect advice_after(6.0, 6.0) == "Number 3 is golden on both faces. Lovely!"
  expect advice_after(6.0, 0.0) == "Number 3 never flipped. Pick a lane with a ramp ahead."
  expect advice_after(6.0, 3.0)
    == "Number 3 is pale on its second face, at 50. Give that face more time, or hotter oil."
  expect advice_after(9.0, 5.0)
    == "Number 3 is dark on its first face, at 150. Give that face less time, or a faster lane."
}

test "a ring that flipped as soon as it landed isn't said never to have flipped" {
  expect advice_after(0.01, 6.0).starts_with("Number 3 is raw on its first face, at 0.")
}

test "a raw face needs more time, and a burnt one less" {
  expect advice_after(6.0, 1.5)
    == "Number 3 is raw on its second face, at 25. Give that face more time, or hotter oil."
  expect advice_after(6.0, 10.5)
    == "Number 3 is burnt on its second face, at 175. Give that face less time, or a faster lane."
}

test "in a rush, the baker says who took a doughnut, or why it's spare" {
  expect on_serving(browned(145, 130), :served(4, 70), 1)
    == "Number 1 went to Otto, order 5, for 70 points."
  expect on_serving(browned(75, 125), :spare(:suits_no_shade), 2)
    == "Number 2 is spare: at 75/125, it suits no shade."
  expect on_serving(browned(75, 0), :spare(:suits_no_shade), 3)
    == "Number 3 is spare: it never flipped, so it suits no shade."
  expect on_serving(browned(75, 75), :spare(:gone), 4)
    == "Number 4 is spare: its customers have gone."
  expect on_serving(browned(75, 75), :spare(:full), 5)
    == "Number 5 is spare: the orders that it suits are full."
  expect on_serving(browned(75, 75), :spare(:full_or_gone), 6)
    == "Number 6 is spare: the orders that it suits are full or gone."
}

test "the baker says which ring came back, and how brown it is" {
  expect on_take_back(browned(0, 0), 1) == "Number 1 came back."
  expect on_take_back(browned(0, 25), 12) == "Number 12 came back at 0/25, and keeps that browning."
}
