// The open box, which shows both faces of every doughnut.
import browser
import widgets/dialog
import ./paint/pastry
import ./play
import ./popups
import ./records
import ./rivers
import ./rules/customer { customer_for }
import ./rules/doughnut { Doughnut, Face }
import ./rules/grade { Grade, star_scores, stars_for }
import ./rules/order { RushNumber, shade_of }
import ./rules/ring { Ring, Stage }
import ./rules/rush { Fate }
import ./stars { Stars }

// A face's canvas is this many pixels across, which is enough for a sharp screen.
const face_pixels = 192

pub view OpenBox() {
  <dialog.Dialog class="box light" aria-label="Your box" on.close={popups.close()}>
    <Summary/>
    <ol>
      for index, ring in play.game.rings key index { <Portion ring={ring} number={index + 1}/> }
    </ol>
    <footer>
      if play.rush_number is some(number) {
        <p>"Rush {number}. The marked face is the one further from its order's shade."</p>
      } else {
        <p>"100 is golden. Each is graded by its worse face, which is marked."</p>
      }
      <Choices/>
    </footer>
  </dialog.Dialog>
}

table praise(stars: grade.Stars) -> Str {
  0    => "One for the pigeons"
  1    => "Good enough for the staff room"
  2    => "Fit for the shop window"
  else => "There's a queue round the block"
}

view Summary() {
  live score = play.game.score()
  live next_star = star_scores.first_where(needed => needed > @score)

  // The focus starts here, so that a late press of Space can't dismiss the box unseen.
  <header tabindex="-1" autofocus>
    <div>
      <h2>
        if play.game.is_over() { {praise(stars_for(@score))} } else { "The box so far" }
      </h2>
      <p class="summary">
        <b>{@score.with_noun("point", "points")}</b>
        " in {play.game.seconds().with_noun("second", "seconds")}."
        if @next_star is some(needed) { " The next star is at {needed}." }
      </p>
      <Best/>
    </div>
    <span class="rating"><Stars score={@score}/></span>
  </header>
}

view Best() {
  if play.rush_number is none {
    best = records.best(play.course) else return
    <p class="best">"Your best here is {best.score} in {best.seconds} seconds."</p>
  } else if records.best_rush(play.course) is some(rush) {
    <p class="best">
      "Your best rush here is {rush.box.score} in {rush.box.seconds} seconds, in rush {rush.number}."
    </p>
  }
}

view Choices() {
  if not play.game.is_over() {
    <button class="primary" on.click={popups.close()}>"Keep frying"</button>
    return
  }

  <button on.click={play.start_again()}>"Fry another dozen"</button>
  if play.course.next() is some(course) {
    <button class="primary" on.click={rivers.move_on(course)}>"On to {course.title}"</button>
  }
}

table whereabouts(stage: Stage) -> Str {
  :waiting           => "Waiting"
  :lost(:missed, _)  => "Missed the oil"
  :lost(:drained, _) => "Down the drain"
  else               => "Floating"
}

view Portion(ring: Ring, number: Int) {
  live mark = Grade(ring.doughnut)

  <li class.absent={ring.stage is not :boxed}>
    <small>"{number}. {ring.doughnut.cut.label}"</small>
    <div class="faces">
      for face in Face.all {
        <figure class.worse={play.game.graded_face(number - 1) == face}>
          <FacePicture doughnut={ring.doughnut} face={face} number={number}/>
          <figcaption>{ring.doughnut.percent(face)}</figcaption>
        </figure>
      }
    </div>
    if play.rush_number is some(rush_number) and play.game.fate(number - 1) is some(fate) {
      <Receipt rush_number={rush_number} fate={fate}/>
    } else if ring.stage is :boxed {
      <p class="verdict {@mark.verdict.name}">"{@mark.verdict.label} +{@mark.points}"</p>
    } else {
      <p class="verdict">{whereabouts(ring.stage)}</p>
    }
  </li>
}

view Receipt(rush_number: RushNumber, fate: Fate) {
  if fate is :served(order, points) {
    shade = shade_of(rush_number, order)
    <p class="verdict served {shade.name}">"Order {order + 1} +{points}"</p>
    <small>"{customer_for(order).called}, {shade.label}"</small>
  } else {
    <p class="verdict spare">"Spare"</p>
  }
}

// The game stands still while the box is open, so a picture is painted again only if the browser
// wipes it.
view FacePicture(doughnut: Doughnut, face: Face, number: Int) {
  fn paint(canvas: HTMLCanvasElement) {
    pen = canvas.get_context("2d") else return
    pen.translate(face_pixels / 2, face_pixels / 2)
    pastry.draw_face(pen, 3.7 * doughnut.cut.radius, doughnut.percent(face), 2 * number + Int(face))
  }

  fn keep_painted(canvas: HTMLCanvasElement) {
    paint(canvas)
    canvas.on_contextrestored(_ => paint(canvas))
  }

  <canvas
    width={face_pixels}
    height={face_pixels}
    role="img"
    aria-label="Number {number}, {face.name} face"
    on.mount={keep_painted(element)}
  ></canvas>
}
