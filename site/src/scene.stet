// The picture of the street.
import ./drum { glyph }
import ./game
import ./layout { drum_radius, ground, left_of, middle_of }
import ./poster { Packet }
import ./road { Square }
import ./scenery { Scenery }

// There's room before the first poster for the steamroller to wait.
const run_up = 370.0
const run_off = 24.0

// Where the street would have to be smaller than this to fit, it scrolls instead.
const smallest_scale = 0.49

pub view Scene() {
  live length = left_of(game.road.squares.size)
  live width = run_up + @length + run_off

  <div id="scene">
    <svg
      viewBox="{-run_up} -290 {@width} 530"
      preserveAspectRatio="xMidYMax meet"
      style.min-width="{@width * smallest_scale}px"
      role="img"
      aria-label="{game.street.name}, with {game.street.posters.size} posters laid along it"
    >
      <Scenery seed={game.street.name.size} length={@length.to_int_clamped(0, 9999)}/>
      for i, poster in game.street.posters key i { <Packet poster={poster} number={i}/> }
      for position, square in game.road.squares key position {
        <Paving position={position} square={square}/>
      }
      <Trail slot={game.touched_slot}/>
    </svg>
  </div>
}

// One square of the road, and a kerbstone that has the number of the slot that will meet it.
view Paving(position: Size, square: Square) {
  live slot = game.road.slot_at(position)

  <g
    id="square-{position}"
    class="square slot-{@slot}"
    class.lit={game.reached_holes.has(position)}
    transform="translate({middle_of(F64(position))} 0)"
  >
    match square {
      :printed(letter) => <text class="letter" y="162">{glyph(letter)}</text>
      :hole => <g
        class="hole"
        on.click={game.adjust(:choose(:hole(position)))}
        on.pointerenter={game.hover(@slot)}
        on.pointerleave={game.hover(none)}
      >
        <rect x="-19" y="123" width="38" height="50" rx="6"/>
        <text class="pencilled" y="159">{glyph(game.impression[position])}</text>
      </g>
      :drain => <DrainCover/>
    }
    <rect class="kerbstone" x="-29" y="204" width="58" height="30" rx="3"/>
    <text class="kerb-number" class.skipped={square is :drain} y="227">"{@slot + 1}"</text>
  </g>
}

// The hops that a slot makes down the street, one for each turn of the drum.
view Trail(slot: Size) {
  live turn = left_of(game.road.drum_size)
  live height = 2.0 * drum_radius(game.road.drum_size)

  for landing in slot..game.road.squares.size by game.road.drum_size {
    x = middle_of(F64(landing))
    <g class="trail slot-{slot}" transform="translate({x} {ground})">
      if landing > slot {
        <path class="halo" d="M{-@turn} 0A{@turn / 2.0} {@height} 0 0 1 0 0"/>
        <path class="hop" d="M{-@turn} 0A{@turn / 2.0} {@height} 0 0 1 0 0"/>
      }
      if game.reached_holes.has(landing) { <path class="arrow" d="M0 2l-12-20h24z"/> }
    </g>
  }
}

view DrainCover() {
  <g class="drain" transform="translate(0 146)">
    <circle r="27"/>
    <circle r="21"/>
    <path d="M-12-10v20M-4-15v30M4-15v30M12-10v20"/>
  </g>
}
