.roller { pointer-events: none }
.shadow { fill: #0003 }
.iron { fill: #29282d }
.paint { fill: #1f6b45 }
.red { fill: var(--red) }
.brass { fill: var(--brass) }
.lined { stroke: var(--brass); stroke-width: 2 }
.shine { fill: #fff3 }
.rod { stroke: var(--brass); stroke-width: 5 }
.yoke { fill: none; stroke: #1a5638; stroke-width: 20; stroke-linejoin: round }
.spokes { fill: none; stroke: #d2473a; stroke-width: 6 }
.tyre { fill: none; stroke: #29282d; stroke-width: 8 }
.scallops { stroke: var(--red); stroke-width: 15; stroke-dasharray: 0 15; stroke-linecap: round }
.nameplate { fill: #fbe6a6; font: bold 10px var(--font-type) }
.stamp { fill: var(--slot) }
.socket { fill: var(--paper); stroke: var(--slot); stroke-width: 3 }
.type { fill: var(--ink); font: bold 20px var(--font-type) }
.overalls { fill: #35628f }
.face { fill: #e0a07c }
.whiskers { fill: white }

.puff {
  --breath: 4.8s;
  --drift: -30px -120px;
  fill: white;
  opacity: 0;
}

.driving .puff { --breath: 1.2s; --drift: -230px -90px }

@media (prefers-reduced-motion: no-preference) {
  .puff { animation: puff var(--breath) calc(var(--breath) * var(--puff) / -6) linear infinite }
  .driving .engine { animation: shudder 0.11s alternate infinite }
  .roller:not(.driving) .chassis { animation: arrive 0.7s ease-out }
}

@keyframes puff {
  from { opacity: 0.95; scale: 0.6 }
  to { opacity: 0; scale: 2.8; translate: var(--drift) }
}

@keyframes shudder { to { translate: 0 -2px } }
@keyframes arrive { from { opacity: 0; translate: -120px 0 } }
