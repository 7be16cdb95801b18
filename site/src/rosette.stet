// The rosette that a street wins.
import ./progress { Prize }

pub view Rosette(prize: Prize) {
  <svg
    class="rosette prize-{prize.name}"
    viewBox="-50 -50 100 140"
    role="img"
    aria-label={prize.title}
  >
    <path class="ribbon" d="M-26 20l-14 62l17-9l12 15l13-66zM26 20l14 62l-17-9l-12 15l-13-66z"/>
    for pleat in 0..16 {
      <path
        class="ribbon"
        class.pleat={pleat % 2 == 0}
        transform="rotate({F64(pleat) * 22.5})"
        d="M0 0l-9-43q9-9 18 0z"
      />
    }
    <circle r="28"/>
    <text y="8">{prize.place}</text>
  </svg>
}
