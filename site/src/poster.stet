// A poster's paper, which is bordered like an old seed packet.
import ./layout { left_of }
import ./street { Poster }

pub view PosterPaper(poster: Poster, number: Int) {
  live width = left_of(poster.end - poster.start)
  live middle = @width / 2.0

  <g class="poster-{number % 5}" transform="translate({left_of(poster.start)} 0)">
    <rect class="shadow" x="3" y="4" width={@width - 3.0} height="190"/>
    <rect class="border" x="1" width={@width - 2.0} height="190"/>
    <rect class="beads" x="5" y="5" width={@width - 10.0} height="180"/>
    <rect class="paper" x="9" y="10" width={@width - 18.0} height="170" rx="9"/>
    <path class="border" d="M{@middle - 76.0} 16h152l-7 10l7 10h-152l7-10z"/>
    <text class="heading" x={@middle} y="31">"FLOWER SHOW"</text>
    <ellipse class="frame" cx={@middle} cy="78" rx={@middle - 40.0} ry="36"/>
    <ellipse class="frame inner" cx={@middle} cy="78" rx={@middle - 45.0} ry="31"/>
    <g transform="translate(25 78)"><Sprig/></g>
    <g transform="translate({@width - 25.0} 78) scale(-1 1)"><Sprig/></g>
  </g>
}

view Sprig() {
  <path class="sprig" d="M4 34Q-6 0 4-32"/>
  for y in [-18, -2, 14, 28] {
    <path class="border" d="M0 {y}q-10-2-9-13q9 3 9 13q1-11 11-11q-1 10-11 11"/>
  }
}
