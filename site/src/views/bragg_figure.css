figure { max-width: 26rem; margin: 0 }
svg { display: block; width: 100%; border-radius: 0.6rem; background: var(--night) }
path { fill: none; stroke-linecap: round; stroke-linejoin: round }
.plane { stroke: #39415e }
.atoms { stroke: #6c779e; stroke-width: 8; stroke-dasharray: 0 30 }
.ray { stroke: #9fdcff; stroke-width: 1.5 }
.extra { stroke: #ffb648; stroke-width: 9; stroke-linecap: butt; opacity: 0.85 }
.measure { stroke: white }
text { fill: white; stroke: var(--night); stroke-width: 6; paint-order: stroke; font: italic 16px var(--font-heading) }
figcaption { display: grid; gap: 0.3rem; margin-top: 0.6rem }
.sum { color: var(--foreground); font-size: 0.85rem; font-variant-numeric: tabular-nums }
