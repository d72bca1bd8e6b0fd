import ./controls { Controls }
import ./stage { Stage }

view Page() {
  <main class="dark">
    <header><h1>"Doughnuts " <em>"Down the River"</em></h1></header>
    <Stage/>
    <Controls/>
  </main>
}
