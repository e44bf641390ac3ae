.stage { --primary: var(--stage); --ring: var(--stage); accent-color: var(--stage) }
.stage.off { border-style: dashed; background: transparent }
.off .numeral { background: var(--muted-foreground) }
header input { margin-left: auto; flex: none }

fieldset { display: grid; gap: 0.8rem; min-width: 0; margin: 0; padding: 0; border: 0 }
.reset { align-self: start }
.setting { gap: 0.15rem }
.setting :global(input) { width: 100% }
.caption { display: flex; justify-content: space-between; gap: 1rem }
.caption b { color: var(--stage); font-variant-numeric: tabular-nums }
.off .caption b { color: var(--muted-foreground) }

.outcome { display: flex; flex-wrap: wrap; align-items: baseline; justify-content: space-between; gap: 0.4rem 1rem; font-size: 0.875rem }
.what-if { padding: 0.15rem 0.7rem; border-radius: 1rem; background: color-mix(in oklab, var(--stage) 12%, transparent); font-weight: 600 }
