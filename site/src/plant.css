.plant {
  --order: 0;
  pointer-events: none;
  stroke-linejoin: round;
  filter: drop-shadow(3px 4px 0 #2b262045);
}

/* --sheet is the colour of the paper that a part is cut from. */
.head { --sheet: hsl(var(--hue) 80% 60%) }
.deep { --sheet: hsl(var(--hue) 68% 45%) }
.pale { --sheet: hsl(var(--hue) 95% 84%) }
.leaf { --sheet: hsl(var(--leaf-hue) 42% 39%) }
.young { --sheet: hsl(calc(var(--leaf-hue) - 18) 48% 53%) }

.sunlit, .shaded, .husk { stroke: #fffaf0; stroke-width: 2; paint-order: stroke }
.sunlit { fill: var(--sheet) }
.shaded { fill: color-mix(in srgb, var(--sheet) 82%, #301020) }
.husk { fill: #6b4423 }
.eye { fill: #29212b }

.stem, .tendril, .pollen, .glint { fill: none; stroke-linecap: round }
.stem { stroke: hsl(var(--leaf-hue) 45% 27%); stroke-width: 6 }
.tendril { stroke: hsl(var(--leaf-hue) 45% 32%); stroke-width: 2.5 }
.pollen { stroke: #ffd44f; stroke-width: 4; stroke-dasharray: 0 7 }
.glint { stroke: #fff9; stroke-width: 4 }

.label path { fill: #fffaf0; stroke: var(--green) }
.label text { fill: var(--green); font: italic bold 15px var(--font-sans) }

@media (prefers-reduced-motion: no-preference) {
  .plant { --spring: cubic-bezier(0.3, 1.5, 0.5, 1) }
  .shoot, .label { animation: rise 0.9s calc(var(--order) * 70ms) var(--spring) backwards }
  .head { animation: unfold 0.8s calc(0.4s + var(--order) * 90ms) var(--spring) backwards }
}

@keyframes rise { from { scale: 0.3 0 } }
@keyframes unfold { from { scale: 0; rotate: -100deg } }
