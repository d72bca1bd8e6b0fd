import ./controls { Controls }
import ./keys
import ./stage { Stage }

view Page() {
  <main class="dark" on.keydown={keys.press(event)}>
    <header><h1>"Doughnuts " <em>"Down the River"</em></h1></header>
    <Stage/>
    <Controls/>
  </main>
}
