// The shops, the bunting and the road's surface. None of it affects the puzzle.
import random

const shop_width = 210
const swag_width = 420

// The scenery runs on this far past both ends of the street, to fill a wide window.
const overhang = 1260

const trades: List<Text> = [
  "BAKER", "SEEDSMAN", "TEA ROOMS", "IRONMONGER", "POST OFFICE", "DRAPER", "GROCER", "CHEMIST",
  "BOOKS", "COBBLER", "SWEETS", "THE PLOUGH", "HATTER", "DAIRY", "TOYS",
]

data Frontage { trade: Text, height: Int, paint: Int, has_gable: Bool, has_awning: Bool }

fn frontages(seed: Int, count: Int) -> List<Frontage> {
  var rng = random.new(seed)
  List.filled_by(count, i => Frontage {
    trade: trades[(seed * 4 + i) % trades.size],
    height: rng.between(162, 186),
    paint: (seed + i * 2) % 5,
    has_gable: rng.chance(0.4),
    has_awning: rng.chance(0.6),
  })
}

pub view Scenery(seed: Int, length: Int) {
  live width = length + 2 * overhang

  <g transform="translate({-overhang} 0)">
    for i in 0..@width / 520 {
      <path
        class="cloud"
        transform="translate({i * 520} {-330 - (i + seed) * 67 % 170})"
        d="M0 0a26 26 0 0 1 24-34a40 40 0 0 1 74-12a30 30 0 0 1 46 14a17 17 0 0 1 6 32z"
      />
    }
    for i, frontage in frontages(seed, @width / shop_width + 1) key i {
      <g transform="translate({i * shop_width} -44)"><Shop frontage={frontage}/></g>
    }
    <rect class="pavement" y="-44" width={@width} height="26"/>
    <rect class="tarmac" y="-18" width={@width} height="260"/>
    <line class="far-kerb" y1="-21" x2={@width} y2="-21"/>
    <rect class="pavement" y="204" width={@width} height="40"/>
    for i in 0..=@width / swag_width {
      <g transform="translate({i * swag_width} -232)"><Bunting/></g>
    }
  </g>
}

view Shop(frontage: Frontage) {
  live top = -frontage.height

  <g class="paint-{frontage.paint}">
    <path class="chimney" d="M160 {@top}v-52h5v-10h7v10h6v-10h7v10h5v52z"/>
    <path class="roof" d="M0 {@top}l8-32h194l8 32z"/>
    <rect class="wall" y={@top} width={shop_width} height={frontage.height}/>
    if frontage.has_gable {
      <path class="wall gable" d="M40 {@top + 1}l65-52l65 52"/>
      <circle class="window" cx="105" cy={@top - 16} r="9"/>
    }
    for x in [26, 89, 152] {
      <path class="window" d="M{x} {@top + 18}h32v42h-32zm16 0v42m-16-21h32"/>
    }
    <rect class="woodwork" x="8" y="-96" width="194" height="96"/>
    <text class="trade" x="105" y="-77">{frontage.trade}</text>
    <path class="window" d="M20-66h120v50h-120zm40 0v50m40-50v50M158-66h30v36h-30z"/>
    if frontage.has_awning {
      <line class="awning" x1="6" y1="-60" x2="150" y2="-60"/>
      <line class="awning stripes" x1="6" y1="-60" x2="150" y2="-60"/>
    }
  </g>
}

view Bunting() {
  <path class="string" d="M0 0q{swag_width / 2} 110 {swag_width} 0"/>
  for i in 0..10 {
    along = (F64(i) + 0.5) / 10.0
    sag = 220.0 * along * (1.0 - along)
    <path
      class="flag-{i % 5}"
      transform="translate({along * F64(swag_width)} {sag}) rotate({28.0 - 56.0 * along})"
      d="M-16 0h32l-16 36z"
    />
  }
}
