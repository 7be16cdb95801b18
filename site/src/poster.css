.poster-0 { --border: #3f7d52 }
.poster-1 { --border: #bd4638 }
.poster-2 { --border: #35628f }
.poster-3 { --border: #b9801f }
.poster-4 { --border: #84497c }

.shadow { fill: #0004 }
.border { fill: var(--border) }

.beads {
  fill: none;
  stroke: var(--paper);
  stroke-width: 3.5;
  stroke-dasharray: 0 8;
  stroke-linecap: round;
}

.paper { fill: var(--paper) }
.heading { fill: var(--paper); font: bold 13px var(--font-type); letter-spacing: 1px }
.frame { fill: none; stroke: var(--border); stroke-width: 2 }
.inner { fill: color-mix(in srgb, var(--border) 9%, var(--paper)); stroke-width: 0.7 }
.sprig { fill: none; stroke: var(--border); stroke-width: 1.5 }
