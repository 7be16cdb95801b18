#scene {
  position: absolute;
  inset: 0;
  container-type: size;
  overflow: auto hidden;
  background: linear-gradient(#a9d3e2, #e6f1e8 60%);
  scrollbar-width: thin;
}

svg { display: block; width: 100%; min-width: var(--least-width); max-width: none; height: 100% }

/* On an upright phone, the street may have to be smaller still to fit its height. */
@media (width < max(560px, 35em)) {
  /* This is the phone layout, which is explained in style.css. */
  svg { min-width: min(var(--least-width), 100cqh * var(--aspect)) }
}

.letter { fill: var(--ink); font: bold 39px var(--font-type) }
.hole text { fill: var(--pencil); font: italic 36px var(--font-sans) }
.hole { cursor: pointer }
.touch-area { fill: transparent }

.hole rect {
  fill: color-mix(in srgb, var(--slot) 10%, white);
  stroke: var(--slot);
  stroke-width: 2;
  stroke-dasharray: 5 4;
}

.kerbstone { fill: #ece4d0 }
.kerb-number { fill: var(--slot); font: bold 21px var(--font-type) }
.drain { fill: #2f2e33; stroke: #aaa7a3; stroke-width: 3; stroke-linecap: round }
.skipped { text-decoration: line-through; opacity: 0.55 }

.inked rect { fill: transparent; stroke: none }

.inked text {
  fill: var(--slot);
  font: bold 39px var(--font-type);
  transform-origin: 0 148px;
  rotate: -3deg;
}

/* A lit hole has a frame, as well as its arrow, so that it doesn't depend on colour. */
.mark { display: none; fill: none; stroke: var(--ink); stroke-width: 4; stroke-linejoin: round }
.lit .mark { display: inline }

.lit .hole rect {
  fill: color-mix(in srgb, var(--slot) 26%, white);
  stroke: var(--slot);
  stroke-width: 5;
  stroke-dasharray: none;
}

.lit .hole text { fill: var(--ink) }
.lit .kerbstone { fill: var(--slot) }
.lit .kerb-number { fill: white }

.trail { fill: none; stroke-linecap: round; pointer-events: none }
.halo { stroke: white; stroke-width: 10; stroke-dasharray: 0 16 }
.hop { stroke: var(--slot); stroke-width: 6.5; stroke-dasharray: 0 16 }
.arrow { fill: var(--ink); stroke: white; stroke-width: 2 }

@media (prefers-reduced-motion: no-preference) {
  #scene:not(.driving) { scroll-behavior: smooth }
  .inked text { animation: stamp 0.25s ease-out }
}

@keyframes stamp { from { scale: 1.7 } }
