#scene {
  overflow: auto hidden;
  background: linear-gradient(#a9d3e2, #e6f1e8 60%);
  scrollbar-width: thin;
}

svg { display: block; width: 100%; max-width: none; height: clamp(300px, 100dvh - 375px, 36vw) }

.letter { fill: var(--ink); font: bold 39px var(--font-type) }
.hole { fill: color-mix(in srgb, var(--slot) 10%, white); stroke: var(--slot); stroke-width: 2; stroke-dasharray: 5 4 }
.kerbstone { fill: #ece4d0 }
.kerb-number { fill: var(--slot); font: bold 21px var(--font-type) }
.drain { fill: #2f2e33; stroke: #aaa7a3; stroke-width: 3; stroke-linecap: round }

@media (width < 760px) {
  svg { height: 260px }
}
