// The picture of the street.
import ./layout { left_of, middle_of }
import ./poster { Packet }
import ./scenery { Scenery }
import ./street { Street }

// There's room before the first poster for the steamroller to wait.
const run_up = 370.0
const run_off = 24.0

// Where the street would have to be smaller than this to fit, it scrolls instead.
const smallest_scale = 0.49

pub view Scene(street: Street) {
  live road = street.road
  live length = left_of(@road.squares.size)
  live width = run_up + @length + run_off

  <div id="scene">
    <svg
      viewBox="{-run_up} -290 {@width} 530"
      preserveAspectRatio="xMidYMax meet"
      style.min-width="{@width * smallest_scale}px"
      role="img"
      aria-label="{street.name}, with {street.posters.size} posters laid along it"
    >
      <Scenery seed={street.name.size} length={@length.to_int_clamped(0, 9999)}/>
      for i, poster in street.posters key i { <Packet poster={poster} number={i}/> }
      for position, square in @road.squares key position {
        slot = @road.slot_at(position)
        <g class="square slot-{slot}" transform="translate({middle_of(F64(position))} 0)">
          match square {
            :printed(letter) => <text class="letter" y="162">"{Char(letter)}"</text>
            :hole => <rect class="hole" x="-19" y="123" width="38" height="50" rx="6"/>
            :drain => <DrainCover/>
          }
          <rect class="kerbstone" x="-29" y="204" width="58" height="30" rx="3"/>
          <text class="kerb-number" y="227">"{slot + 1}"</text>
        </g>
      }
    </svg>
  </div>
}

view DrainCover() {
  <g class="drain" transform="translate(0 146)">
    <circle r="27"/>
    <circle r="21"/>
    <path d="M-12-10v20M-4-15v30M4-15v30M12-10v20"/>
  </g>
}
