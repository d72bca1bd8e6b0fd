// The game that's being played, and the player's moves in it.
import ./baker
import ./popups
import ./rules/aim { Aim }
import ./rules/course { Course }
import ./rules/forecast { Forecast }
import ./rules/game { Game }
import ./rules/order { RushNumber, other_rush, rush_count }
import ./rules/ring { Event }
import ./sound

pub var course = Course.butter_bend
pub var game = Game(Course.butter_bend.river())
pub var aim = Aim(-20.0, 38.0)

// This goes up whenever another game takes the screen. Whatever mustn't outlast a game has a task
// that restarts on it.
pub var switch_count = 0

// A dozen that's left for another river waits here, with its clock stopped.
var set_aside = Map<Course, Game>()

// These two change seldom, which keeps the forecast from being redone on every tick.
pub live river = @course.river()
live next_doughnut = @game.next_doughnut()

// A plain dozen has none.
pub live rush_number = @game.rush?.number

pub live forecast =
  @next_doughnut.map(doughnut => Forecast(@river, doughnut, @aim, @course.foresight))

pub fn set_aim(aim: Aim) { @aim = aim }

pub fn toss() {
  if @game.toss(@aim) { sound.whoosh() }
}

pub fn take_back() {
  if @game.take_back() is some(index) { baker.advise_on_take_back(index) }
}

pub fn advance() -> List<Event> { @game.advance() }

fn switch_to(take game: Game) {
  @switch_count += 1
  @game = game
}

pub fn visit(course: Course) {
  // One tap can both enter a typed number and choose a river, and the question is about this one.
  if course == @course or popups.shown == :question { return }
  @set_aside[@course] = @game
  @course = course
  switch_to(@set_aside.swap_remove(course) else Game(@river))
}

// Unlike a visit, this always leaves the player with a dozen to fry. That's one that they've begun
// or chosen there, or else a new one of the kind that they've just played.
pub fn move_on(course: Course) {
  drawn: RushNumber? = if @game.rush is none { none } else { draw_rush() }
  visit(course)
  is_kept = (@game.is_under_way() or @game.rush is not none) and not @game.is_over()
  if not is_kept { switch_to(Game(@river, rush_number: drawn)) }
  popups.close()
}

fn draw_rush() -> RushNumber {
  current = @rush_number else return Random.below(rush_count) + 1
  other_rush(current, Random.below(rush_count - 1))
}

pub fn start_new_rush() { start(draw_rush()) }

pub fn start_again() { start(@rush_number) }

// Starts that rush, or a plain dozen, on this river.
pub action start(rush_number: RushNumber?) {
  skip if running

  if @game.is_under_way() and not await popups.ask_to_throw_out() { return }
  switch_to(Game(@river, rush_number: rush_number))
  popups.close()
}
