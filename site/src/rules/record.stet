// The best box that has been made on a river.
import json { Json }

pub type Score = Int where 0 <= it <= 1200

pub data Record { score: Score, seconds: Int }
pub Record is Json

// Of two boxes with the same score, the quicker is better.
pub fn best_of(held: Record?, challenger: Record) -> Record {
  claim result == challenger or held == result
  claim result.score >= challenger.score
  claim if held is some(record) { result.score >= record.score }
  claim if held is some(record) and record.score == challenger.score {
    result.seconds == min(record.seconds, challenger.seconds)
  }

  record = held else return challenger
  is_quicker = challenger.score == record.score and challenger.seconds < record.seconds
  if challenger.score > record.score or is_quicker { challenger } else { record }
}

test "time counts only between equal scores" {
  held = Record { score: 700, seconds: 40 }
  expect best_of(held, Record { score: 698, seconds: 10 }) == held
  expect best_of(held, Record { score: 700, seconds: 41 }) == held
  expect best_of(held, Record { score: 700, seconds: 39 }).seconds == 39
  expect best_of(held, Record { score: 702, seconds: 99 }).seconds == 99
}
