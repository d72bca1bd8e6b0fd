import ./fixtures { browned }

fn graded(first: Int, second: Int) -> Grade { Grade(browned(first, second)) }

test "the worse face decides, whichever it is and whichever way it's wrong" {
  expect graded(100, 70) == Grade { face: :second, points: 50, verdict: :pale }
  expect graded(125, 90) == Grade { face: :first, points: 60, verdict: :dark }
  expect graded(100, 0) == Grade { face: :second, points: 0, verdict: :raw }
  expect graded(60, 180) == Grade { face: :second, points: 0, verdict: :burnt }
  expect graded(97, 105) == Grade { face: :second, points: 100, verdict: :golden }
}

test "a tie goes to the first face" {
  expect graded(80, 120) == Grade { face: :first, points: 70, verdict: :pale }
}

expect [0, 499, 500, 799, 800, 1049, 1050, 1200].map(stars_for) == [0, 0, 1, 1, 2, 2, 3, 3]
