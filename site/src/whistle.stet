// The whistle, which starts a drive, and hurries one that's under way.
import ./game
import ./player

pub view Whistle() {
  <button class="plain whistle" class.pulled={game.is_driving} on.click={player.pull_whistle()}>
    <svg viewBox="0 0 120 180" aria-hidden="true">
      <path
        class="steam"
        d="M18 44a11 11 0 1 1 2-21a13 13 0 1 1 22-10M56 14a11 11 0 1 1 14 14a9 9 0 1 1-8 15"
      />
      <path class="brass" d="M35 70h10v100h-10zM24 168h32v9h-32zM35 14a5 5 0 1 1 10 0v8h-10z"/>
      <path class="brass" d="M23 32q0-12 17-12t17 12v42h-34zM23 81h34q0 15-17 15t-17-15z"/>
      <path class="glint" d="M31 33v34"/>
      <path class="lever" d="M42 104l50-26"/>
      <g class="cord">
        <path class="chain" d="M92 78v44"/>
        <path class="handle" d="M92 118q13 22 13 30a13 12 0 0 1-26 0q0-8 13-30z"/>
      </g>
    </svg>
    <span>
      if game.is_driving { "Full steam!" } else { "Pull the whistle" }
    </span>
  </button>
}
