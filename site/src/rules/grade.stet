// How a doughnut and a box are marked.
//
// There's one rule for a doughnut: `worse_face` picks the face that's further from the browning
// that's wanted, and `points_against` scores it. A plain dozen wants golden, and each of a rush's
// orders wants its own shade.
import ./doughnut { Doughnut, Face, Percent }

pub type Points = Int where 0 <= it <= 100
pub type Stars = Int where 0 <= it <= 3

const golden = 100

// The points that a box needs for one, two and three stars.
pub const star_scores = [500, 800, 1050]

pub table Verdict | label: Str {
  raw             | "Raw"
  pale            | "Pale"
  golden          | "Golden"
  dark            | "Dark"
  burnt           | "Burnt"
}

pub data Grade { face: Face, points: Points, verdict: Verdict }

fn distance(percent: Percent, wanted: Percent) -> Int { (percent - wanted).abs() }

pub fn worse_face(doughnut: Doughnut, wanted: Percent) -> Face {
  spec first_error = (doughnut.percent(:first) - wanted).abs()
  spec second_error = (doughnut.percent(:second) - wanted).abs()

  // A tie goes to the first face.
  claim (result == :second) == (second_error > first_error)

  (first, second) = (doughnut.percent(:first), doughnut.percent(:second))
  if distance(first, wanted) >= distance(second, wanted) { :first } else { :second }
}

// A face gets full marks within 5 of what's wanted, and loses 2 points for each step beyond that.
pub fn points_against(percent: Percent, wanted: Percent) -> Points {
  (110 - 2 * distance(percent, wanted)).clamp(0, 100)
}

// A face's points in a plain dozen.
pub fn points_for(percent: Percent) -> Points {
  claim (result == 100) == (95 <= percent <= 105)
  claim (result == 0) == (percent <= 45 or percent >= 155)
  claim if 45 <= percent <= 95 { result == 100 - 2 * (95 - percent) }
  claim if 105 <= percent <= 155 { result == 100 - 2 * (percent - 105) }

  points_against(percent, golden)
}

pub table verdict_for(percent: Percent) -> Verdict {
  0..=45    => :raw
  46..=87   => :pale
  88..=112  => :golden
  113..=154 => :dark
  else      => :burnt
}

pub proof fn verdicts_run_from_raw_to_burnt(percent: Percent) {
  claim (verdict_for(percent) is :raw | :pale) == (percent < 88)
  claim (verdict_for(percent) is :dark | :burnt) == (percent > 112)
  claim (verdict_for(percent) is :raw | :burnt) == (points_for(percent) == 0)
}

pub proof fn nearer_golden_never_scores_less(nearer: Percent, further: Percent) {
  require (nearer - 100).abs() <= (further - 100).abs()

  claim points_for(nearer) >= points_for(further)
}

pub fn Grade.new(doughnut: Doughnut) -> Grade {
  // The grade is that of one face, and neither face is worse than it.
  claim result.points == points_for(doughnut.percent(result.face))
  claim result.verdict == verdict_for(doughnut.percent(result.face))
  claim every face: Face { result.points <= points_for(doughnut.percent(face)) }
  claim every face: Face {
    (doughnut.percent(result.face) - 100).abs() >= (doughnut.percent(face) - 100).abs()
  }

  // A good face never hides a bad one.
  claim (result.verdict == :golden) == (every face: Face { 88 <= doughnut.percent(face) <= 112 })
  claim every face: Face {
    if verdict_for(doughnut.percent(face)) is :raw | :burnt { result.points == 0 }
  }

  worse = worse_face(doughnut, golden)
  percent = doughnut.percent(worse)
  Grade { face: worse, points: points_for(percent), verdict: verdict_for(percent) }
}

pub fn stars_for(score: Int) -> Stars {
  claim (result >= 1) == (score >= 500)
  claim (result >= 2) == (score >= 800)
  claim (result == 3) == (score >= 1050)

  star_scores.count(needed => score >= needed)
}
