.chart { margin: 0; padding: 0 0.9rem 1.5rem 3rem; font-size: 0.75rem; font-variant-numeric: tabular-nums }

figcaption { display: flex; flex-wrap: wrap; gap: 0 1rem; margin: 0 0 0.4rem; color: var(--muted-foreground); font-size: inherit }
.key::before { content: ""; display: inline-block; width: 0.9rem; height: 3px; margin-right: 0.4rem; border-radius: 2px; vertical-align: middle; background: var(--ink) }
.key b { color: var(--foreground) }
.units { margin-left: auto }

.plot { position: relative; height: 14rem; border-bottom: 1px solid var(--input); user-select: none }
.strip .plot { height: 5.5rem; background: color-mix(in oklab, var(--stage) 6%, transparent) }

svg { position: absolute; inset: 0; width: 100%; height: 100% }
.line { fill: none; stroke: var(--ink); stroke-width: 1.1; stroke-linejoin: round; vector-effect: non-scaling-stroke }
.line.estimate { stroke-width: 2 }
.area { fill: var(--stage); opacity: 0.2 }

.before { --ink: light-dark(#b9bec9, #596071) }
.after { --ink: var(--foreground) }
.removed, .estimate, .kept { --ink: var(--stage) }

.grid { color: var(--muted-foreground); --rule: 1px solid color-mix(in oklab, var(--border) 60%, transparent) }
.level { position: absolute; inset-inline: 0; border-top: var(--rule) }
.level span { position: absolute; right: calc(100% + 0.4rem); translate: 0 -50% }
.angle { position: absolute; inset-block: 0; border-left: var(--rule) }
.angle span { position: absolute; top: calc(100% + 0.2rem); translate: -50% 0 }

.pointer-layer { position: absolute; inset: 0; cursor: crosshair; touch-action: pan-y }
.crosshair, .selection { position: absolute; inset-block: 0; pointer-events: none }
.crosshair { border-left: 1px solid var(--muted-foreground); opacity: 0.6 }
.selection { border-inline: 1px solid var(--stage); background: color-mix(in oklab, var(--stage) 16%, transparent) }

@media (max-width: 40rem) {
  .chart { padding-left: 2.3rem; font-size: 0.7rem }
  /* On a line of their own, the units can't wrap and move the chart under a finger. */
  .units { flex-basis: 100% }
  .plot { height: 10rem }
  .strip .plot { height: 4.5rem }
}
