// The baker's line of advice, below the river. Its words are in rules/advice.stet.
import icons { Icon }
import ./clock
import ./play
import ./rules/advice

// The advice on the ring that was last boxed, lost or taken back.
var latest: Text? = none

live opening: Text = match play.game.rush {
  some(_) => advice.on_rush(play.game.has_begun())
  none => advice.on_river(play.course)
}

pub view Advice() {
  <p class="advice" role="status"><Icon name={icons.chef_hat}/>{@latest else @opening}</p>
}

// The ring at `index` has just been boxed or lost.
pub fn advise_on_arrival(index: Int) {
  ring = play.game.rings[index]
  fate = play.game.fate(index) else return give(advice.on_ring(ring, index + 1))
  give(advice.on_serving(ring.doughnut, fate, index + 1))
}

pub fn advise_on_take_back(index: Int) {
  give(advice.on_take_back(play.game.rings[index].doughnut, index + 1))
}

fn give(words: Text) {
  if play.game.rush is none { @latest = words } else { give_in_turn(words) }
}

// A rush's doughnuts can arrive together, and the baker has to account for each.
action give_in_turn(words: Text) {
  queue if running

  @latest = words
  await sleep(if clock.is_hurrying { 333ms } else { 1s })
}

task start_over {
  restart on play.switch_count

  give_in_turn.stop()
  @latest = none
}
