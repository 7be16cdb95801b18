// A paper plant. Its origin is the root, and each petal and leaf is creased down the middle.
import ./botany { Form, Stem, variety_of }

pub view Plant(word: Str) {
  live variety = variety_of(word)

  <g class="plant" style.--leaf-hue={@variety.leaf_hue}>
    for i, stem in @variety.stems key i {
      <g class="shoot" style.--order={i} style.--hue={stem.hue}>
        <Shoot stem={stem} form={@variety.form}/>
      </g>
    }
    <g class="shoot leaf">
      for angle in [-72, 72, -48, 48, -22, 22] {
        <Blade length={F64(108 - angle.abs() / 2)} width={24.0} angle={angle}/>
      }
    </g>
    <g class="label">
      <path d="M-82-11h164l-7 12l7 12h-164l7-12z"/>
      <text y="6">{@variety.latin_name}</text>
    </g>
  </g>
}

view Shoot(stem: Stem, form: Form) {
  <path class="stem" d="M0 0Q0 {stem.y * 0.6} {stem.x} {stem.y}"/>

  // This is the point that's 0.6 of the way along the stem's curve.
  <g
    class="young leaf"
    transform="translate({stem.x * 0.36} {stem.y * 0.648}) rotate({stem.x * 0.3})"
  >
    for angle in [-50, 50] {
      <Blade length={54.0 * stem.scale} width={17.0 * stem.scale} angle={angle}/>
    }
  </g>
  <g transform="translate({stem.x} {stem.y}) rotate({stem.x * 0.25}) scale({stem.scale})">
    <g class="head">
      match form {
        :daisy => <Daisy/>
        :rose => <Rose/>
        :poppy => <Poppy/>
        :tulip => <Tulip/>
        :lily => <Lily/>
        :bells => <Bells/>
        :globe => <Globe/>
        :pods => <Pods/>
        :frond => <Frond/>
        :apple => <Fruit half="M0-22C44-46 48 44 0 36z"/>
        :pear => <Fruit half="M0-30C18-30 12-8 24 6C42 30 20 46 0 44z"/>
        :berries => <Berries/>
        :acorn => <Acorn/>
      }
    </g>
  </g>
}

// A shape that's cut from folded paper, so that its left half mirrors its right.
view Folded(half: Str) {
  <path class="shaded" d={half}/>
  <path class="sunlit" d={half} transform="scale(-1 1)"/>
}

view Blade(length: F64, width: F64, angle: Int, is_round: Bool = false) {
  live shoulder = if is_round { "{width} {-length}" } else { "{width * 0.7} {-length * 0.7}" }

  <g transform="rotate({angle})">
    <Folded half="M0 0C{width} {-length * 0.35} {@shoulder} 0 {-length}z"/>
  </g>
}

view Whorl(count: Int, length: F64, width: F64, twist: Int = 0, is_round: Bool = false) {
  for i in 0..count {
    <Blade length={length} width={width} angle={twist + 360 * i / count} is_round={is_round}/>
  }
}

view Daisy() {
  <Whorl count={10} length={54.0} width={14.0}/>
  <g class="pale"><Whorl count={10} length={40.0} width={11.0} twist={18}/></g>
  <circle class="husk" r="15"/>
  <circle class="pollen" r="9"/>
}

view Rose() {
  <g class="deep"><Whorl count={7} length={48.0} width={32.0} is_round/></g>
  <Whorl count={6} length={35.0} width={26.0} twist={25} is_round/>
  <g class="pale"><Whorl count={5} length={21.0} width={18.0} is_round/></g>
  <circle class="pollen" r="4"/>
}

view Poppy() {
  <Whorl count={5} length={50.0} width={46.0} is_round/>
  <g class="deep"><Whorl count={5} length={29.0} width={24.0} twist={36} is_round/></g>
  <circle class="eye" r="14"/>
  <circle class="pollen" r="9"/>
}

view Tulip() {
  <g transform="translate(0 22)">
    <g class="deep">
      for angle in [-30, 30] { <Blade length={74.0} width={27.0} angle={angle}/> }
    </g>
    for angle in [-13, 13] { <Blade length={76.0} width={28.0} angle={angle}/> }
    <g class="pale"><Blade length={62.0} width={20.0} angle={0}/></g>
  </g>
}

view Lily() {
  <Whorl count={6} length={60.0} width={23.0}/>
  <g class="pale"><Whorl count={6} length={38.0} width={9.0}/></g>
  <circle class="pollen" r="15"/>
  <circle class="husk" r="5"/>
}

view Bells() {
  for tier in 0..5 {
    <g
      class.pale={tier % 2 == 1}
      transform="translate(0 {24 - tier * 20}) scale({1.1 - 0.15 * F64(tier)})"
    >
      <path class="stem" d="M0 0v32"/>
      for angle in [-58, 58] {
        <g transform="rotate({angle})"><Folded half="M0 2C14 4 7 26 18 38l-11-2l-7 8z"/></g>
      }
    </g>
  }
}

view Globe() {
  <g class="deep"><Whorl count={7} length={42.0} width={20.0} is_round/></g>

  // The florets are a golden angle apart, which packs them evenly.
  for i in reverse 0..20 {
    <g
      class.pale={i % 3 == 0}
      transform="rotate({F64(i) * 137.5}) translate(0 {9.4 * F64(i).sqrt()})"
    >
      <Folded half="M0-12l4 7l8 1l-6 6l2 9l-8-4z"/>
    </g>
  }
}

view Pods() {
  <path class="tendril" d="M0 0q34-16 36-38a10 10 0 1 0-14 8"/>
  for angle in [138, 214] {
    <g class="leaf" transform="translate(0 -8) rotate({angle})">
      <Blade length={76.0} width={19.0} angle={0}/>
      <g class="young leaf">
        for pea in 0..4 { <circle class="sunlit" cy={-20 - 12 * pea} r="6"/> }
      </g>
    </g>
  }
  <g transform="translate(0 -20)">
    <Whorl count={3} length={29.0} width={30.0} is_round/>
    <g class="pale"><Whorl count={3} length={17.0} width={14.0} twist={60} is_round/></g>
  </g>
}

view Frond() {
  for tier in 0..3 {
    <g
      class="leaf"
      class.young={tier != 1}
      transform="translate(0 {20 - tier * 18}) scale({1.0 - 0.18 * F64(tier)})"
    >
      for angle in [-72, 72, 0] { <Blade length={54.0} width={26.0} angle={angle}/> }
    </g>
  }
  <g class="pale" transform="translate(0 -42)">
    <Whorl count={5} length={16.0} width={11.0} is_round/>
  </g>
}

view Fruit(half: Str) {
  <Sepals/>
  <Folded half={half}/>
  <path class="glint" d="M-19 10q-2 10 4 16"/>
}

view Berries() {
  <Sepals/>
  for row in reverse 0..4 {
    for i in 0..4 - row {
      <g
        class.deep={(row + i) % 2 == 0}
        transform="translate({i * 18 + row * 9 - 27} {row * 16 - 16})"
      >
        <Folded half="M0-11a11 11 0 0 1 0 22z"/>
      </g>
    }
  }
}

view Acorn() {
  <Fruit half="M0-8h26Q32 34 0 46z"/>
  <path class="husk" d="M-32 0a32 28 0 0 1 64 0z"/>
  <path class="pollen" d="M-21-7h44M-14-16h30"/>
}

view Sepals() {
  <g class="leaf" transform="translate(0 -22)">
    for angle in [-68, 68, 12] { <Blade length={42.0} width={17.0} angle={angle}/> }
  </g>
}
