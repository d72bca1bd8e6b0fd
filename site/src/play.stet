// The game that's being played, and the clock that drives it.
import ./rules/aim { Aim }
import ./rules/course { Course }
import ./rules/forecast { Forecast }
import ./rules/game { Game }
import ./rules/ring { tick }

// A hidden tab gets no frames, so a long gap counts as a short one and nothing burns meanwhile.
const longest_frame_ms = 250.0

pub var course = Course.butter_bend
pub var game = Game(Course.butter_bend.river())
pub var aim = Aim(-20.0, 38.0)

// A dozen that's left for another river waits here, with its clock stopped.
var set_aside = Map<Course, Game>()

// These two change seldom, which keeps the forecast from being redone on every tick.
pub live river = @course.river()
live next_cut = @game.next_cut()

pub live forecast = @next_cut.map(cut => Forecast(@river, cut, @aim, @course.foresight))

pub fn set_aim(aim: Aim) { @aim = aim }

pub fn toss() { _ = @game.toss(@aim) }

pub fn visit(course: Course) {
  @set_aside[@course] = @game
  @course = course
  @game = @set_aside.swap_remove(course) else Game(course.river())
}

task keep_time {
  var last_frame = await Window.next_frame(), seconds_owed = 0.0
  loop {
    now = await Window.next_frame()
    seconds_owed += min(now - last_frame, longest_frame_ms) / 1000.0
    last_frame = now
    while seconds_owed >= tick {
      seconds_owed -= tick
      _ = @game.advance()
    }
  }
}
