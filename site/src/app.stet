import icons { Icon }
import widgets/dialog
import widgets/tabs
import widgets/tooltips
import ./baker { Advice }
import ./box { OpenBox }
import ./choosing { RushChooser, Ways }
import ./controls { Controls, IconButton }
import ./help { Help }
import ./keys
import ./orders { Orders }
import ./play
import ./popups
import ./records
import ./rivers { RiverTabs }
import ./sound
import ./stage { Stage }

// Nothing else writes to storage. That each of these keeps to its own key is only tested.
claim never uses Storage.set except [records.submit, sound.toggle]

view Page() {
  <main class="dark" class.rush={play.rush_number is not none} on.keydown={keys.press(event)}>
    <header>
      <h1>"Doughnuts " <em>"Down the River"</em></h1>
      <RiverTabs/>
      <Ways/>
      <Extras/>
    </header>
    if play.game.rush is some(rush) {
      <RushChooser key={(play.course, rush.number)} number={rush.number}/>
      <Orders rush={rush}/>
    }
    <tabs.Panel id="rivers"><Stage/></tabs.Panel>
    <Advice/>
    <Controls/>
    if popups.shown == :box { <OpenBox/> }
    if popups.shown == :help { <Help/> }
    <dialog.ConfirmDialog/>
    <tooltips.Tooltips/>
  </main>
}

view Extras() {
  <div class="extras" on.keydown={keys.keep_space(event)}>
    <IconButton label={if sound.is_muted { "Unmute" } else { "Mute" }} on.click={sound.toggle()}>
      <Icon name={if sound.is_muted { icons.volume_x } else { icons.volume_2 }}/>
    </IconButton>
    <IconButton label="How to play" on.click={popups.open_help()}>
      <Icon name={icons.circle_question_mark}/>
    </IconButton>
  </div>
}
