// Each river's best plain dozen and best rush, which the browser keeps.
import json { Json }
import storage
import ./rules/course { Course }
import ./rules/game { Game }
import ./rules/record { Record, RushRecord, best_of, best_rush_of }

// The keys are the courses' names.
data Records { best: Map<Text, Record> = Map() }
Records is Json

fn Records.enter(edit self, name: Str, box: Record) {
  claim @best.get(name) == best_of(old @best.get(name), box)
  claim every other: Text { other == name or @best.get(other) == (old @best).get(other) }

  @best[name] = best_of(@best.get(name), box)
}

data RushRecords { best: Map<Text, RushRecord> = Map() }
RushRecords is Json

fn RushRecords.enter(edit self, name: Str, rush: RushRecord) {
  claim @best.get(name) == best_rush_of(old @best.get(name), rush)
  claim every other: Text { other == name or @best.get(other) == (old @best).get(other) }

  @best[name] = best_rush_of(@best.get(name), rush)
}

live saved = storage.slot("records", Records {})

// These have a key of their own, so that a tab that still has the page from before the rush can't
// drop them when it saves.
live saved_rushes = storage.slot("rush_records", RushRecords {})

pub fn best(course: Course) -> Record? { @saved.value.best.get(course.name) }

pub fn best_rush(course: Course) -> RushRecord? { @saved_rushes.value.best.get(course.name) }

pub fn submit(course: Course, game: Game) {
  if game.record() is some(box) { @saved.change(it => it.enter(course.name, box)) }
  if game.rush_record() is some(rush) { @saved_rushes.change(it => it.enter(course.name, rush)) }
}
