// How to play.
import icons { Icon }
import widgets/dialog
import widgets/shortcuts
import ./keys
import ./popups
import ./rules/doughnut { Cut }

pub view Help() {
  <dialog.Dialog class="help" aria-label="How to play" on.close={popups.close()}>
    <h2 tabindex="-1" autofocus>"How to play"</h2>
    <p>
      "Toss a dozen rings into the river. Only the face that's down browns, so each ring has to "
      "flip on its way to the box. Its tag shows both faces, and it's graded by the worse."
    </p>
    <p class="scale"><span>"0 raw"</span><span>"100 golden"</span><span>"200 burnt"</span></p>
    <p>
      "Where you land sets the lane and the time in the oil. In plain oil a face takes "
      "{Cut.mini.seconds_to_golden} seconds on a mini, "
      "{Cut.classic.seconds_to_golden.to_fixed(0)} on a classic and "
      "{Cut.jumbo.seconds_to_golden.to_fixed(0)} on a jumbo."
    </p>
    <p>
      "Once in each dozen, Take back or T fetches the ring that was tossed last, unless it's boxed "
      "or lost. It goes next, and keeps its browning. That costs no points, but the clock runs on."
    </p>
    <Legend/>
    <RushRules/>
    <shortcuts.Sheet class="keys" commands={keys.commands}/>
    <button class="primary" on.click={popups.close()}>"Back to the fryer"</button>
  </dialog.Dialog>
}

view Legend() {
  <ul>
    <li><Icon name={icons.refresh_cw}/>"Ramps and whirlpools flip a ring."</li>
    <li><Icon name={icons.chevrons_right}/>"Pale channels run twice as fast."</li>
    <li><Icon name={icons.flame}/>"Red pools are hot and slow."</li>
    <li><Icon name={icons.snowflake}/>"Cold dough leaves a cool blue patch."</li>
    <li><Icon name={icons.circle_off}/>"Drains, and the counter, lose a ring."</li>
    <li><Icon name={icons.ellipsis}/>"The dotted route ignores other rings."</li>
  </ul>
}

view RushRules() {
  <h3><Icon name={icons.alarm_clock}/>"The morning rush"</h3>
  <p>
    "Six customers each want two doughnuts, of any cut, in one shade: Blond (75), Golden (100) or "
    "Toasty (125). Your first toss starts the clock, and they leave at 25, 30, 35, 40, 45 and 50 "
    "seconds. Plan ahead, since minis rarely come out blond, or jumbos toasty."
  </p>
  <p>
    "Each customer grades the face that's further from their shade: 100 points within 5, and 2 "
    "fewer for each step beyond. They refuse less than 70. A doughnut goes to the open order that "
    "gives most, or in a tie the one due first. If nobody takes it, it's spare and earns nothing."
  </p>
  <p>"There are 90 rushes. Type a number, or press New orders to draw one."</p>
}
