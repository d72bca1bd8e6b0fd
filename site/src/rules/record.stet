// The best box that has been made on a river.
import json { Json }
import ./order { RushNumber }

pub type Score = Int where 0 <= it <= 1200

pub data Record { score: Score, seconds: Int }
pub Record is Json

pub data RushRecord { number: RushNumber, box: Record }
pub RushRecord is Json

// A kind of record, of which each river keeps the best.
pub trait Ranked { best_of(held: Self?, challenger: Self) -> Self }

pub Record is Ranked {
  // Of two boxes with the same score, the quicker is better.
  fn best_of(held: Record?, challenger: Record) -> Record {
    claim result == challenger or held == result
    claim result.score >= challenger.score
    claim if held is some(record) { result.score >= record.score }
    claim if held is some(record) and record.score == challenger.score {
      result.seconds == min(record.seconds, challenger.seconds)
    }

    record = held else return challenger
    is_quicker = challenger.score == record.score and challenger.seconds < record.seconds
    if challenger.score > record.score or is_quicker { challenger } else { record }
  }
}

pub RushRecord is Ranked {
  fn best_of(held: RushRecord?, challenger: RushRecord) -> RushRecord {
    claim result.box == Record.best_of(held?.box, challenger.box)

    // A score is never credited to another rush's number.
    claim result == challenger or held == result

    record = held else return challenger
    if Record.best_of(record.box, challenger.box) == record.box { record } else { challenger }
  }
}

test "time counts only between equal scores" {
  held = Record { score: 700, seconds: 40 }
  expect Record.best_of(held, Record { score: 698, seconds: 10 }) == held
  expect Record.best_of(held, Record { score: 700, seconds: 41 }) == held
  expect Record.best_of(held, Record { score: 700, seconds: 39 }).seconds == 39
  expect Record.best_of(held, Record { score: 702, seconds: 99 }).seconds == 99
}

test "a rush that ties the record takes it only by being quicker" {
  held = RushRecord { number: 45, box: Record { score: 952, seconds: 46 } }
  (seconds, kept) = each((45, 7), (46, 45), (47, 45))
  challenger = RushRecord { number: 7, box: Record { score: 952, seconds } }
  expect RushRecord.best_of(held, challenger).number == kept
}
