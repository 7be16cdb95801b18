import ./dial { Dial }
import ./game
import ./keyboard { Keyboard }
import ./notice { Notice }
import ./scene { Scene }
import ./sheet { Sheet }
import ./whistle { Whistle }

view Page() {
  <main class="light" on.keydown={keyboard.press(event)}>
    <header><h1>"The Letters Come Round Again"</h1></header>
    <Scene/>
    <div class="bench">
      <Dial/>
      <Sheet/>
      <Notice/>
      <Keyboard/>
      <Whistle/>
    </div>
  </main>
}
