.importer { width: 40rem; max-width: calc(100vw - 1.5rem) }
form { grid-template-columns: minmax(0, 1fr); max-width: none }
p, details { margin: 0 }
h2 { font-family: var(--font-heading); font-size: 1.4rem }
textarea { field-sizing: fixed; height: 10rem; font: 0.8rem/1.4 ui-monospace, monospace }
svg { width: 100%; height: 5rem; border-radius: 0.5rem; background: var(--muted) }
path { fill: none; stroke: var(--primary-text); vector-effect: non-scaling-stroke }
