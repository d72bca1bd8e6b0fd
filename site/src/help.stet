// How to play.
import icons { Icon }
import widgets/dialog
import widgets/shortcuts
import ./keys
import ./play
import ./rules/doughnut { Cut }

pub view Help() {
  <dialog.Dialog class="help" aria-label="How to play" on.close={play.close_popup()}>
    <h2 tabindex="-1" autofocus>"How to play"</h2>
    <p>
      "Toss a dozen rings into the river. Only the face that's down browns, so each ring has to "
      "flip on its way to the box. Its tag shows both faces, and it's graded by the worse."
    </p>
    <p class="scale"><span>"0 raw"</span><span>"100 golden"</span><span>"200 burnt"</span></p>
    <p>
      "Where you land sets the lane and the time in the oil. In plain oil a face takes "
      "{Cut.mini.seconds_to_golden} seconds on a mini, "
      "{Cut.classic.seconds_to_golden.to_fixed(0)} on a classic and "
      "{Cut.jumbo.seconds_to_golden.to_fixed(0)} on a jumbo."
    </p>
    <Legend/>
    <shortcuts.Sheet class="keys" commands={keys.commands}/>
    <button class="primary" on.click={play.close_popup()}>"Back to the fryer"</button>
  </dialog.Dialog>
}

view Legend() {
  <ul>
    <li><Icon name={icons.refresh_cw}/>"Ramps and whirlpools flip a ring."</li>
    <li><Icon name={icons.chevrons_right}/>"Pale channels run twice as fast."</li>
    <li><Icon name={icons.flame}/>"Red pools are hot and slow."</li>
    <li><Icon name={icons.snowflake}/>"Cold dough leaves a cool blue patch."</li>
    <li><Icon name={icons.circle_off}/>"Drains, and the counter, lose a ring."</li>
    <li><Icon name={icons.ellipsis}/>"The dotted route ignores other rings."</li>
  </ul>
}
