import widgets/dialog
import widgets/tabs
import widgets/tooltips
import ./box { OpenBox }
import ./controls { Controls }
import ./keys
import ./play
import ./rivers { RiverTabs }
import ./stage { Stage }

view Page() {
  <main class="dark" on.keydown={keys.press(event)}>
    <header>
      <h1>"Doughnuts " <em>"Down the River"</em></h1>
      <RiverTabs/>
    </header>
    <tabs.Panel id="rivers"><Stage/></tabs.Panel>
    <Controls/>
    if play.popup == :box { <OpenBox/> }
    <dialog.ConfirmDialog/>
    <tooltips.Tooltips/>
  </main>
}
