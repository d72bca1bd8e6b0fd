// Going from river to river, and the tabs that do it.
import widgets/tabs
import ./keys
import ./play
import ./popups
import ./records
import ./rules/course { Course }
import ./rules/game { Game }
import ./rules/order { RushNumber }
import ./stars { Stars }

// A dozen that's left for another river waits here, with its clock stopped.
var set_aside = Map<Course, Game>()

fn visit(course: Course) {
  // One tap can both enter a typed number and choose a river, and the question is about this one.
  if course == play.course or popups.shown == :question { return }
  @set_aside[play.course] = play.game
  play.go_to(course, @set_aside.swap_remove(course))
}

// Unlike a visit, this always leaves the player with a dozen to fry. That's one that they've begun
// or chosen there, or else a new one of the kind that they've just played.
pub fn move_on(course: Course) {
  drawn: RushNumber? = if play.game.rush is none { none } else { play.draw_rush() }
  visit(course)
  is_kept = (play.game.is_under_way() or play.game.rush is not none) and not play.game.is_over()
  if not is_kept { play.replace_game(drawn) }
  popups.close()
}

pub view RiverTabs() {
  <nav on.keydown={keys.keep_arrows(event)}>
    <tabs.Tabs
      id="rivers"
      aria-label="Rivers"
      items={Course.all}
      selected={play.course}
      on.select={visit(value)}
    >
      view label(course) { <RiverLabel course={course}/> }
    </tabs.Tabs>
  </nav>
}

view RiverLabel(course: Course) {
  live best = records.best(course)

  <span>{course.title}</span>
  <small>
    <Stars score={@best?.score else 0}/>
    if @best is some(best) { " {best.score}" }
  </small>
  if records.best_rush(course) is some(rush) {
    <small class="rush-record">"Rush {rush.number}: {rush.box.score}"</small>
  }
}
