// Each river's best plain dozen and best rush, which the browser keeps.
import json { Json }
import storage
import ./rules/course { Course }
import ./rules/game { Game }
import ./rules/record { Ranked, Record, RushRecord }

// These two are what's saved, so their names and fields are fixed. The keys are the courses' names.
data Records { best: Map<Text, Record> = Map() }
Records is Json

data RushRecords { best: Map<Text, RushRecord> = Map() }
RushRecords is Json

fn enter<T: Ranked + Equal + Copy + Owned>(edit best: Map<Text, T>, name: Str, challenger: T) {
  claim best.get(name) == T.best_of(old best.get(name), challenger)
  claim every other: Text { other == name or best.get(other) == (old best).get(other) }

  best[name] = T.best_of(best.get(name), challenger)
}

live saved = storage.slot("records", Records {})

// These have a key of their own, so that a tab that still has the page from before the rush can't
// drop them when it saves.
live saved_rushes = storage.slot("rush_records", RushRecords {})

pub fn best(course: Course) -> Record? { @saved.value.best.get(course.name) }

pub fn best_rush(course: Course) -> RushRecord? { @saved_rushes.value.best.get(course.name) }

pub fn submit(course: Course, game: Game) {
  if game.record() is some(box) { @saved.change(it => enter(edit it.best, course.name, box)) }
  if game.rush_record() is some(rush) {
    @saved_rushes.change(it => enter(edit it.best, course.name, rush))
  }
}
