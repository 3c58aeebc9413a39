// The page: the picture, with the score, the advice and the controls laid over it.
import ./advice { Advice }
import ./controls
import ./help { Help }
import ./picker { Picker }
import ./stage { Stage }
import ./tally

view Page() {
  <main class="dark" on.keydown={controls.press(event)}>
    <Stage/>
    <header>
      <h1>"Glaze the " <span>"Winter Tree"</span></h1>
      <tally.Score/>
    </header>
    <footer>
      <Advice/>
      <controls.Buttons/>
    </footer>
    match controls.popup {
      some(:picker) => <Picker on.close={controls.close_popup()}/>
      some(:help) => <Help on.close={controls.close_popup()}/>
      none => {}
    }
  </main>
}
