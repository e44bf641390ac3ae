.toolbar {
  position: sticky;
  top: 0;
  z-index: 5;
  display: flex;
  flex-wrap: wrap;
  align-items: center;
  gap: 0.3rem 2rem;
  padding: 0.5rem var(--gutter);
  border-bottom: 1px solid var(--border);
  background: var(--card);
  font-size: 0.85rem;
}

nav, .zoom, a { display: flex; align-items: center }
nav { flex: 1 1 auto; gap: 1rem }
a { gap: 0.35rem; color: var(--foreground); font-weight: 500; text-decoration: none; white-space: nowrap }
a:hover .name { text-decoration: underline }
.numeral { font-size: 0.75rem }
.off { color: var(--muted-foreground) }
.off .name { text-decoration: line-through }
.off .numeral { border: 1px dashed; background: none; color: inherit }
.tally { padding: 0.2rem 0.7rem; border-radius: 1rem; background: var(--foreground); color: var(--card); font-weight: 600 }

.zoom { flex: 1 1 22rem; gap: 0.6rem; min-width: 0 }
.zoom > * { flex: none }
.zoom > .slider { flex: 1; min-width: 0 }
.shown { color: var(--muted-foreground); font-variant-numeric: tabular-nums }

@media (max-width: 44rem) {
  nav { justify-content: space-between; gap: 0.4rem }
  .name, .shown { display: none }
}
