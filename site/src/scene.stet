// The picture of the street.
import browser
import ./drum { glyph }
import ./game
import ./highlight
import ./layout { drum_radius, ground, left_of, middle_of }
import ./plant { Plant }
import ./player
import ./poster { PosterPaper }
import ./road { Square }
import ./roller { Roller }
import ./scenery { Scenery }
import ./weed { Weed }

// There's room before the first poster for the steamroller to wait.
const parking_space = 340.0
const end_margin = 24.0
const picture_height = 530.0

// Where the street would have to be smaller than this to fit across the window, it scrolls instead.
const smallest_scale = 0.48

pub view Scene() {
  var clicked_hole: F64? = none
  live length = left_of(game.road.squares.size)
  live start_margin = parking_space + drum_radius(game.road.drum_size)
  live width = @start_margin + @length + end_margin

  // In a narrow window, this keeps the steamroller in sight, or else the hole that's being filled.
  task follow {
    restart on highlight.point_of_interest

    // A hole that was clicked is in sight already, and mustn't slide from under the pointer.
    if highlight.point_of_interest == @clicked_hole { return }
    @clicked_hole = none

    position = highlight.point_of_interest else return
    await next_draw()
    scene = document.element("div#scene")
    share = (@start_margin + middle_of(position)) / @width
    scene.scroll_left = share * F64(scene.scroll_width) - F64(scene.client_width) * 0.7
  }

  <div id="scene" class.driving={game.is_driving}>
    <svg
      viewBox="{-@start_margin} -290 {@width} {picture_height}"
      preserveAspectRatio="xMidYMax meet"
      style.--least-width="{@width * smallest_scale}px"
      style.--aspect={@width / picture_height}
      role="img"
      aria-label="{game.street.name}, with {game.street.posters.size} posters laid along it"
    >
      <Scenery seed={game.street.name.size} length={@length.to_int_clamped(0, 9999)}/>
      for i, poster in game.street.posters key i { <PosterPaper poster={poster} number={i}/> }
      for position, square in game.road.squares key position {
        <Paving
          position={position}
          square={square}
          on.choose={
            @clicked_hole = F64(position)
            player.adjust(:choose(:hole(position)))
          }
        />
      }
      <Garden/>
      if highlight.lit_slot is some(slot) { <Trail slot={slot}/> }
      <Roller
        drum={game.attempt.drum}
        position={game.attempt.position()}
        is_driving={game.is_driving}
        jolt={jolt()}
      />
    </svg>
  </div>
}

// How high a drain cover has thrown the drum, from 0 at its edges to 1 at its middle.
fn jolt() -> F64 {
  square = game.attempt.square_underneath() else return 0.0
  offset = 2.0 * (game.attempt.position() - F64(square))
  if game.road.squares[square] is :drain { 1.0 - offset * offset } else { 0.0 }
}

view Garden() {
  for number, growth in game.growth key number {
    poster = game.street.posters[number]
    <g transform="translate({left_of(poster.start + poster.end) / 2.0} 100)">
      match growth {
        :plant(word) => <Plant word={word}/>
        :weed(word) => <Weed word={word}/>
        :bare => {}
      }
    </g>
  }
}

// One square of the road, and a kerbstone that has the number of the slot that will meet it. A hole
// here is only for the pointer, since the proof sheet has a button for it.
view Paving(position: Size, square: Square, on.choose) {
  live slot = game.road.slot_at(position)

  <g
    id="square-{position}"
    class="square slot-{@slot}"
    class.lit={highlight.lit_holes.has(position)}
    transform="translate({middle_of(F64(position))} 0)"
  >
    match square {
      :printed(letter) => <text class="letter" y="162">{glyph(letter)}</text>
      :hole => <g
        class="hole"
        role="presentation"
        class.inked={game.ink[position] and game.impression[position] is not none}
        on.click={on.choose()}
        on.pointermove={highlight.hover(@slot)}
        on.pointerleave={highlight.hover(none)}
      >
        <path class="touch-area" d="M-30 116h60v64h-60z"/>
        <path class="mark" d="M-26 116h52v64h-52z"/>
        <rect x="-19" y="123" width="38" height="50" rx="6"/>
        <text y="161">{glyph(game.impression[position])}</text>
      </g>
      :drain => <DrainCover/>
    }
    <rect class="kerbstone" x="-29" y="204" width="58" height="30" rx="3"/>
    <text class="kerb-number" class.skipped={square is :drain} y="227">"{@slot + 1}"</text>
  </g>
}

// An arrow at each hole that the slot reaches, and a dotted hop from each to the next.
view Trail(slot: Size) {
  live landings = game.road.reach(slot).map(position => middle_of(F64(position)))

  <g class="trail slot-{slot}" transform="translate(0 {ground - 18.0})">
    for i, x in @landings key i {
      if @landings.get(i + 1) is some(next) {
        hop = "M{x} 0C{x} -190 {next} -190 {next} 0"
        <path class="halo" d={hop}/>
        <path class="hop" d={hop}/>
      }
      <path class="arrow" d="M{x} 18l-19-26h38z"/>
    }
  </g>
}

view DrainCover() {
  <g class="drain" transform="translate(0 146)">
    <circle r="27"/>
    <circle r="21"/>
    <path d="M-12-10v20M-4-15v30M4-15v30M12-10v20"/>
  </g>
}
