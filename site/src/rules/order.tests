import ./fixtures { browned }

fn queue(number: RushNumber) -> Text {
  List.filled_by(6, order => shade_of(number, order).label).join(" ")
}

test "the first, middle and last rushes" {
  expect queue(1) == "Blond Blond Golden Golden Toasty Toasty"
  expect queue(45) == "Golden Golden Blond Toasty Toasty Blond"
  expect queue(90) == "Toasty Toasty Golden Golden Blond Blond"
}

test "every rush has two of each shade, and follows the one before it in the alphabet" {
  for number in 1..=90 {
    expect queue(number).split(' ').list().sorted().join(" ") == queue(1)
    if number > 1 { expect queue(number - 1) < queue(number) }
  }
}

fn points_by_shade(first: Int, second: Int) -> List<Int> {
  Shade.all.map(shade => Int(shade.points(browned(first, second))))
}

test "each shade grades a doughnut by the face that's further from it" {
  expect points_by_shade(90, 90) == [80, 90, 40]
  expect points_by_shade(85, 90) == [80, 80, 30]
  expect points_by_shade(145, 130) == [0, 20, 70]
  expect points_by_shade(146, 130) == [0, 18, 68]
  expect points_by_shade(75, 125) == [10, 60, 10]
  expect points_by_shade(70, 80) == [100, 50, 0]
  expect Shade.all.map(shade => shade.worse_face(browned(85, 90))) == [:second, :first, :first]
}

test "only a whole number from 1 to 90 names a rush" {
  expect ["1", " 45 ", "90"].map(text => read_rush_number(text)) == [1, 45, 90]
  expect read_rush_number(each("0", "91", "4.5", "-3", "", "4 5", "1e1", "six")) is none
  expect read_rush_number("9".repeat(30)) is none
}

test "a new draw can give any rush but the current one" {
  current = each(1, 45, 90)
  drawn = List.filled_by(89, draw => Int(other_rush(current, draw)))
  expect (drawn + [current]).sorted() == List.filled_by(90, index => index + 1)
}
