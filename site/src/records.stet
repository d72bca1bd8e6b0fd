// Each river's best box, which the browser keeps.
import json { Json }
import storage
import ./rules/course { Course }
import ./rules/game { Game }
import ./rules/record { Record, best_of }

// The keys are the courses' names.
data Records { best: Map<Text, Record> = Map() }
Records is Json

fn Records.enter(edit self, name: Str, box: Record) {
  claim @best.get(name) == best_of(old @best.get(name), box)
  claim every other: Text { other == name or @best.get(other) == (old @best).get(other) }

  @best[name] = best_of(@best.get(name), box)
}

live saved = storage.slot("records", Records {})

pub fn best(course: Course) -> Record? { @saved.value.best.get(course.name) }

pub fn submit(course: Course, game: Game) {
  box = game.record() else return
  @saved.change(it => it.enter(course.name, box))
}
