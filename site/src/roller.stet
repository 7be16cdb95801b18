// The steamroller. Its origin is the spot where the drum touches the road.
import math { tau }
import ./drum { Drum, glyph }
import ./layout { angle_of, drum_radius, ground, middle_of }

const wheel_radius = 68.0

// `position` is the square that the drum is over, with a fraction while it's between two.
pub view Roller(drum: Drum, position: F64, is_driving: Bool, jolt: F64) {
  live radius = drum_radius(drum.slots.size)
  live turn = -angle_of(position, drum.slots.size)
  live wheel_turn = 360.0 * middle_of(position) / (tau * wheel_radius)

  <g
    class="roller"
    class.driving={is_driving}
    transform="translate({middle_of(position)} {ground})"
  >
    <g class="chassis">
      // A jolt tips the whole machine back on its rear wheel.
      <g transform="rotate({-6.0 * jolt} {-@radius - 150.0} 0)">
        <ellipse class="shadow" cx="-100" cy="-2" rx={@radius + 120.0} ry="6"/>
        <path
          class="yoke"
          d="M{-@radius - 24.0} -112Q{-@radius} {-2.0 * @radius - 26.0} 0 {-2.0 * @radius - 18.0}v40"
        />
        <g transform="translate({-@radius - 8.0} 0)">
          <Smoke/>
          <g class="engine"><Driver/><Engine flywheel_turn={4.0 * @wheel_turn}/></g>
          <g transform="translate(-142 {-wheel_radius}) rotate({@wheel_turn})"><Wheel/></g>
        </g>
        <g class="drum" transform="translate(0 {-@radius}) rotate({@turn})">
          <DrumEnd drum={drum} radius={@radius}/>
        </g>
      </g>
    </g>
  </g>
}

view DrumEnd(drum: Drum, radius: F64) {
  <circle class="iron" r={radius}/>
  <circle class="paint lined" r={radius - 5.0}/>
  for slot, letter in drum.slots key slot {
    <g class="slot-{slot}" transform="rotate({angle_of(F64(slot), drum.slots.size)})">
      <rect class="stamp" x="-13" y={radius - 6.0} width="26" height="8" rx="2"/>
      <circle class="socket" cy={radius - 22.0} r="15"/>
      <text class="type" y={radius - 15.0}>{glyph(letter)}</text>
    </g>
  }
  <circle class="red" r={radius - 42.0}/>
  <circle class="brass" r="8"/>
}

view Wheel() {
  for spoke in 0..6 {
    <path class="spokes" transform="rotate({spoke * 30})" d="M0-58v116"/>
  }
  <circle class="spokes" r={wheel_radius - 10.0}/>
  <circle class="tyre" r={wheel_radius - 4.0}/>
  <circle class="red" r="15"/>
  <circle class="brass" r="8"/>
}

view Engine(flywheel_turn: F64) {
  <path class="rod" d="M-200-120v-100M-48-130v-90"/>
  <path class="paint" d="M-206-136h74v96h-64l-10-12z"/>
  <rect class="paint" x="-140" y="-142" width="124" height="66" rx="6"/>
  <rect class="shine" x="-134" y="-134" width="114" height="7" rx="3"/>
  <path class="rod" d="M-28-141v64M-100-141v64"/>
  <rect class="red lined" x="-76" y="-126" width="46" height="19" rx="9"/>
  <text class="nameplate" x="-53" y="-113">"FLORA"</text>
  <path class="brass" d="M-86-142v-14a13 13 0 0 1 26 0v14zM-76-168v-18h6v18z"/>
  <path class="iron" d="M-26-145h22q10 36 0 72h-22zM-22-144l-4-90h26l-4 90z"/>
  <path class="brass" d="M-26-230l-7-15h40l-7 15z"/>
  <g transform="translate(-116 -156) rotate({flywheel_turn})">
    <path class="spokes" d="M-20 0h40M0-20v40"/>
    <circle class="tyre" r="21"/>
  </g>
  <path class="scallops" d="M-206-219h170"/>
  <path class="paint lined" d="M-215-220q90-32 182 0z"/>
}

view Driver() {
  <g transform="translate(-170 -136)">
    <path class="overalls" d="M-17 0q0-32 15-32q12 0 16 14l20 4l-2 9l-16-2v7z"/>
    <circle class="face" cy="-42" r="13"/>
    <circle class="face" cx="13" cy="-41" r="4"/>
    <circle class="iron" cx="6" cy="-45" r="1.8"/>
    <path class="whiskers" d="M1-35q7-6 14-1q-6 5-14 1"/>
    <path class="red" d="M-11-32l20 3l-4 7l-12-4l-13 5z"/>
    <path class="brass" d="M-21-50v-4h9v-11h24v11h9v4z"/>
  </g>
}

view Smoke() {
  <g transform="translate(-13 -250)">
    for puff in 0..6 { <circle class="puff" r="13" style.--puff={puff}/> }
  </g>
}
