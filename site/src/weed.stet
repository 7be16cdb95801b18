// A weed, and the gardener's label that names it. Its origin is the root.
import ./botany { weed_of }

pub view Weed(word: Str) {
  live weed = weed_of(word)

  <g class="weed">
    for i, stem in @weed.stems key i {
      <path
        class="stalk"
        d="M0 0L{stem.x * 0.7} {stem.y * 0.45}L{stem.x * 0.3} {stem.y * 0.75}L{stem.x} {stem.y}"
      />
      <g transform="translate({stem.x * 0.3} {stem.y * 0.75}) rotate({i * 130 - 65}) scale(0.5)">
        <RaggedLeaf/>
      </g>
      <g transform="translate({stem.x} {stem.y}) scale({stem.scale})">
        match (i + word.size) % 3 {
          0 => <Dandelion/>
          1 => <Thistle/>
          else => <Wilted/>
        }
      </g>
    }
    for angle in [-78, -48, 44, 76] { <g transform="rotate({angle})"><RaggedLeaf/></g> }
    <g class="marker" transform="rotate({@weed.lean})">
      <path class="stake" d="M-5-30h10v34l-5 9l-5-9z"/>
      <rect x="-68" y="-76" width="136" height="54" rx="5"/>
      <text class="habit" y="-57">{@weed.habit}</text>
      <text class="name" y="-33">{@weed.name}</text>
    </g>
  </g>
}

view RaggedLeaf() {
  <path
    class="rag"
    d="M0 0l-13-24l9 1l-13-25l11 2l-8-24l10 4l4-26l6 26l9-5l-6 25l10-3l-14 26l9-1z"
  />
}

view Dandelion() {
  for seed in 0..9 {
    <path class="fluff" transform="rotate({seed * 31 + 95})" d="M0 0v-22m-6-6l6 6l6-6"/>
  }
  <circle class="rag" r="6"/>
}

view Thistle() {
  <path class="tuft" d="M-9-12l-12-20l13 8l-1-18l9 14l8-15l1 19l13-8l-13 20z"/>
  <path class="rag" d="M-10-14h20l10 6l-7 4l7 8l-9 1l1 9l-12-5l-12 5l1-9l-9-1l7-8l-7-4z"/>
}

view Wilted() {
  <path class="stalk" d="M0 0q22-24 30 10"/>
  <path class="stake" d="M30 6l-17 24l12-7l4 20l6-19l13 8z"/>
}
