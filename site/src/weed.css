.weed { pointer-events: none; stroke-linecap: round; stroke-linejoin: round }
.stalk { fill: none; stroke: #4f4c25; stroke-width: 4.5 }
.rag { fill: #8a8947; stroke: #4f4c25; stroke-width: 2 }
.fluff { fill: none; stroke: #57514a; stroke-width: 2 }
.tuft { fill: #8d7491; stroke: #54425a; stroke-width: 2 }
.stake { fill: #9a7343; stroke: #5a4022; stroke-width: 2 }
.marker rect { fill: #e9d3a1; stroke: #5a4022; stroke-width: 2 }
.habit { fill: #5a4022; font: italic 18px var(--font-sans) }
.name { fill: var(--ink); font: bold 18px var(--font-sans) }

@media (prefers-reduced-motion: no-preference) {
  .weed { animation: lurch 0.7s steps(5) }
}

@keyframes lurch {
  from { scale: 0.6 0 }
  60% { scale: 1 1.1; rotate: 7deg }
}
