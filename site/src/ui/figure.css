/* The page sets --skin, and the other tones are mixed from it. */
.figure {
  --tone: var(--skin);
  --edge: color-mix(in oklab, var(--skin) 62%, #3a1208);
  --cloth: #7cc4b8;
  stroke-linecap: round;
  stroke-linejoin: round;
}

.far {
  --tone: color-mix(in oklab, var(--skin) 86%, #3a1208);
}

.limb { --extra: 0px; fill: var(--tone); stroke: var(--tone); stroke-width: var(--extra) }
.limb.outline { --extra: 5px; fill: var(--edge); stroke: var(--edge) }
.limb polyline { fill: none }
.thigh { stroke-width: calc(40px + var(--extra)) }
.shin { stroke-width: calc(29px + var(--extra)) }
.arm { stroke-width: calc(25px + var(--extra)) }

.far .onesie, .far .cloth { display: none }
.cloth { fill: var(--cloth) }
.onesie { fill: var(--cloth); stroke: #3f8a80; stroke-width: 2.5 }
.stripes { fill: none; stroke: #e9f8f3; stroke-width: 8 }

.face { fill: var(--tone); stroke: var(--edge); stroke-width: 2.5 }
.hair { fill: none; stroke: #3d2418; stroke-width: 4 }
.cheek { fill: #f2706b; opacity: 0.35 }
.nose { fill: none; stroke: var(--edge); stroke-width: 3 }
.feature { fill: none; stroke: #26140f; stroke-width: 4 }
.eye { fill: #26140f }
.mouth { fill: #6e1f26 }

@media (prefers-reduced-motion: no-preference) {
  :global(#baby) .blinking { animation: blink 4.3s infinite }
}

@keyframes blink {
  95%, 100% { scale: 1 1 }
  97.5% { scale: 1 0.1 }
}

.ghost {
  fill: none;
  opacity: 0.55;
  stroke: var(--ghost);
  stroke-linecap: round;
  stroke-linejoin: round;
}

/* Yellow alone would be lost on the paler skins, so this has a dark edge. */
.ghost-arm {
  --tone: var(--ghost);
  --edge: #8a5a00;
  opacity: 0.75;
  stroke-linecap: round;
  stroke-linejoin: round;
}
