// The page: a picture of the street, above a bench where the drum is set.
import icons { Icon }
import ./address
import ./album { Album }
import ./dial { Dial }
import ./directory { Directory }
import ./game
import ./keyboard { Keyboard }
import ./notice { Notice }
import ./rosette { Rosette }
import ./scene { Scene }
import ./sheet { Sheet }
import ./sound
import ./whistle { Whistle }

view Page() {
  <main class="light" on.keydown={keyboard.press(event)}>
    <header>
      <h1>"The Letters Come Round Again"</h1>
      <Directory/>
      <Album/>
      <button
        class="plain tool"
        aria-label="Sound"
        aria-pressed={not sound.is_muted}
        on.click={sound.toggle()}
      >
        <Icon name={if sound.is_muted { icons.volume_x } else { icons.volume_2 }}/>
      </button>
    </header>
    if game.save.was_lost {
      <Warning
        text="Your earlier progress couldn't be read."
        on.dismiss={game.save.dismiss_loss()}
      />
    }
    if address.has_bad_link {
      <Warning text="There's no such lane." on.dismiss={address.dismiss_bad_link()}/>
    }
    <div class="stage">
      <Scene key={game.street.name}/>
      if game.is_in_bloom { <Celebration/> }
    </div>
    <div class="bench">
      <Dial key={game.street.name}/>
      <Sheet key={game.street.name}/>
      <Notice/>
      <Keyboard/>
      <Whistle/>
    </div>
  </main>
}

view Warning(text: Str, on.dismiss) {
  <div class="warning-bar">
    <p role="alert">{text}</p>
    <button class="link" on.click={on.dismiss()}>"Dismiss"</button>
  </div>
}

view Celebration() {
  for i in 0..40 {
    <i
      class="petal slot-{i % 7}"
      style.left="{i * 37 % 100}%"
      style.--delay="{i * 53 % 1700}ms"
    ></i>
  }
  if game.prize is some(prize) { <div class="award"><Rosette prize={prize}/></div> }
}
