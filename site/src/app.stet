// The page: a picture of the street, above a bench where the drum is set.
import icons { Icon }
import ./album { Album }
import ./dial { Dial }
import ./directory { Directory }
import ./game
import ./keyboard { Keyboard }
import ./notice { Notice }
import ./rosette { Rosette }
import ./scene { Scene }
import ./sheet { Sheet }
import ./whistle { Whistle }

view Page() {
  <main class="light" on.keydown={keyboard.press(event)}>
    <header>
      <h1>"The Letters Come Round Again"</h1>
      <Directory/>
      <Album/>
      <button
        class="plain tool"
        aria-label="Sound"
        aria-pressed={not game.is_muted}
        on.click={game.toggle_sound()}
      >
        <Icon name={if game.is_muted { icons.volume_x } else { icons.volume_2 }}/>
      </button>
    </header>
    if game.has_lost_save { <LostSave/> }
    <div class="stage">
      <Scene key={game.street_number}/>
      if game.is_in_bloom { <Celebration/> }
    </div>
    <div class="bench">
      <Dial key={game.street_number}/>
      <Sheet key={game.street_number}/>
      <Notice/>
      <Keyboard/>
      <Whistle/>
    </div>
  </main>
}

view LostSave() {
  <div class="lost-save">
    <p role="alert">"Your earlier progress couldn't be read."</p>
    <button class="link" on.click={game.dismiss_lost_save()}>"Dismiss"</button>
  </div>
}

view Celebration() {
  for i in 0..40 {
    <i
      class="petal slot-{i % 7}"
      style.left="{i * 37 % 100}%"
      style.--delay="{i * 53 % 1700}ms"
    ></i>
  }
  if game.prize is some(prize) { <div class="award"><Rosette prize={prize}/></div> }
}
