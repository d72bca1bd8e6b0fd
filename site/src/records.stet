// Each river's best box, which the browser keeps.
import json { Json }
import storage
import ./rules/course { Course }
import ./rules/record { Record, best_of }

// The keys are the courses' names.
data Records { best: Map<Text, Record> = Map() }
Records is Json

live saved = storage.slot("records", Records {})

pub fn best(course: Course) -> Record? { @saved.value.best.get(course.name) }

pub fn submit(course: Course, box: Record) {
  @saved.change(it => it.best[course.name] = best_of(it.best.get(course.name), box))
}
