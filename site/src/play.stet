// The game that's being played, and the player's moves in it.
import ./baker
import ./popups
import ./rules/aim { Aim }
import ./rules/course { Course }
import ./rules/forecast { Forecast }
import ./rules/game { Game }
import ./rules/order { RushNumber, other_rush, rush_count }
import ./rules/ring { Event }
import ./sound

pub var course = Course.butter_bend
pub var game = Game(Course.butter_bend.river())
pub var aim = Aim(-20.0, 38.0)

// This goes up whenever another game takes the screen. Whatever mustn't outlast a game has a task
// that restarts on it.
pub var switch_count = 0

// These two change seldom, which keeps the forecast from being redone on every tick.
pub live river = @course.river()
live next_doughnut = @game.next_doughnut()

// A plain dozen has none.
pub live rush_number = @game.rush?.number

pub live forecast =
  @next_doughnut.map(doughnut => Forecast(@river, doughnut, @aim, @course.foresight))

pub fn set_aim(aim: Aim) { @aim = aim }

pub fn toss() {
  if @game.toss(@aim) { sound.whoosh() }
}

pub fn take_back() {
  if @game.take_back() is some(index) { baker.advise_on_take_back(index) }
}

pub fn advance() -> List<Event> { @game.advance() }

fn switch_to(take game: Game) {
  @switch_count += 1
  @game = game
}

// Shows another river, with the game that was left there or else a new plain dozen.
pub fn go_to(course: Course, take game: Game?) {
  @course = course
  switch_to(game else Game(@river))
}

// Replaces this river's game with that rush, or a plain dozen, without asking.
pub fn replace_game(rush_number: RushNumber?) { switch_to(Game(@river, rush_number: rush_number)) }

pub fn draw_rush() -> RushNumber {
  current = @rush_number else return Random.below(rush_count) + 1
  other_rush(current, Random.below(rush_count - 1))
}

pub fn start_new_rush() { start(draw_rush()) }

pub fn start_again() { start(@rush_number) }

// Starts that rush, or a plain dozen, on this river.
pub action start(rush_number: RushNumber?) {
  skip if running

  if @game.is_under_way() and not await popups.ask_to_throw_out() { return }
  replace_game(rush_number)
  popups.close()
}
