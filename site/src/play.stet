// The game that's being played, and the clock that drives it.
import widgets/dialog
import ./rules/aim { Aim }
import ./rules/course { Course }
import ./rules/forecast { Forecast }
import ./rules/game { Game }
import ./rules/ring { tick }

// A hidden tab gets no frames, so a long gap counts as a short one and nothing burns meanwhile.
const longest_frame_ms = 250.0

pub type Popup = box

pub var popup: Popup? = none
pub var course = Course.butter_bend
pub var game = Game(Course.butter_bend.river())
pub var aim = Aim(-20.0, 38.0)

// How many seconds the oil has been flowing for.
pub var time = 0.0

// A dozen that's left for another river waits here, with its clock stopped.
var set_aside = Map<Course, Game>()

// These two change seldom, which keeps the forecast from being redone on every tick.
pub live river = @course.river()
live next_cut = @game.next_cut()

pub live forecast = @next_cut.map(cut => Forecast(@river, cut, @aim, @course.foresight))

pub live is_paused = @popup is not none or start_again.running

pub fn set_aim(aim: Aim) { @aim = aim }

pub fn toss() { _ = @game.toss(@aim) }

pub fn open(popup: Popup) {
  present_box.stop()
  @popup = popup
}

// The focus goes to the river, so that Space tosses and doesn't open the popup again.
pub fn close_popup() {
  @popup = none
  Window.focus("river")
}

pub fn visit(course: Course) {
  present_box.stop()
  @set_aside[@course] = @game
  @course = course
  @game = @set_aside.swap_remove(course) else Game(course.river())
}

// Unlike a visit, this always leaves the player with a dozen to fry.
pub fn move_on(course: Course) {
  visit(course)
  if @game.is_over() { @game = Game(@river) }
  close_popup()
}

pub action start_again() {
  skip if running

  if @game.is_under_way() {
    is_sure = await dialog.confirm(
      "Throw out this dozen?",
      accept: "Throw it out",
      decline: "Keep frying",
      is_destructive: true,
    )
    if not is_sure { return }
  }

  present_box.stop()
  @game = Game(@river)
  close_popup()
}

// The pause lets the player see the last doughnut arrive.
action present_box() {
  restart if running

  await sleep(1200ms)
  @popup = :box
}

fn advance() {
  @time += tick
  events = @game.advance()
  if not events.is_empty() and @game.is_over() { present_box() }
}

task keep_time {
  run while not @is_paused

  var last_frame = await Window.next_frame(), seconds_owed = 0.0
  loop {
    now = await Window.next_frame()
    seconds_owed += min(now - last_frame, longest_frame_ms) / 1000.0
    last_frame = now
    while seconds_owed >= tick {
      seconds_owed -= tick
      advance()
    }
  }
}
