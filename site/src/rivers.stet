// The tabs that choose a river.
import widgets/tabs
import ./keys
import ./play
import ./records
import ./rules/course { Course }
import ./stars { Stars }

pub view RiverTabs() {
  <nav on.keydown={keys.keep_arrows(event)}>
    <tabs.Tabs
      id="rivers"
      aria-label="Rivers"
      items={Course.all}
      selected={play.course}
      on.select={play.visit(value)}
    >
      view label(course) { <RiverLabel course={course}/> }
    </tabs.Tabs>
  </nav>
}

view RiverLabel(course: Course) {
  live best = records.best(course)

  <span>{course.title}</span>
  <small>
    <Stars score={@best?.score else 0}/>
    if @best is some(best) { " {best.score}" }
  </small>
  if records.best_rush(course) is some(rush) {
    <small class="rush-record">"Rush {rush.number}: {rush.box.score}"</small>
  }
}
