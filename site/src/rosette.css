.prize-first { --ribbon: var(--red) }
.prize-second { --ribbon: #2a62a8 }
.prize-third { --ribbon: #d79c14 }

.rosette { display: block; width: 100% }
.ribbon { fill: var(--ribbon) }
.pleat { fill: color-mix(in srgb, var(--ribbon) 76%, white) }
circle { fill: var(--paper); stroke: var(--brass); stroke-width: 4 }
text { fill: var(--ink); font: bold 22px var(--font-type) }
