@import "stet/look";

@palette { color: #3d55c8; gray: cool }

:root {
  --background: var(--card);
  --font-heading: "Iowan Old Style", "Palatino Linotype", Palatino, Georgia, "Liberation Serif", serif;
  --night: #12162a;
  --page-width: 80rem;
  --gutter: max(1rem, (100% - var(--page-width)) / 2);
}

body { background: light-dark(#f4f2ed, #0f1117) }
main { display: grid; grid-template-columns: minmax(0, 1fr); gap: 1.25rem; padding: 1.25rem var(--gutter) 3rem }

/* Each step has a colour, which is also the colour of what it takes away. */
.raw, .results { --stage: light-dark(#3b4256, #b6bdd1) }
.spikes { --stage: light-dark(#c9304f, #ff7d95) }
.background { --stage: light-dark(#a96200, #f2b04e) }
.stripping { --stage: light-dark(#4d7c0f, #a3d65c) }
.smoothing { --stage: light-dark(#087f78, #45cfc3) }
.peaks { --stage: light-dark(#3d55c8, #8fa3ff) }
.correction { --stage: light-dark(#8c3fb8, #d197f5) }

.stage {
  scroll-margin-top: 3.75rem;
  display: grid;
  grid-template-columns: 19rem minmax(0, 1fr);
  gap: 1.25rem 2rem;
  padding: 1.4rem;
  border: 1px solid var(--border);
  border-radius: 0.9rem;
  background: var(--card);
}

.stage p, .stage details { margin: 0 }
.stage header { display: flex; align-items: center; gap: 0.6rem }
.stage h2 { margin: 0; font-family: var(--font-heading); font-size: 1.3rem }
.controls, .plots { display: flex; flex-direction: column; min-width: 0 }
.controls { gap: 0.9rem }
.plots { gap: 0.6rem }
.lesson { color: var(--muted-foreground); font-size: 0.875rem }

.numeral {
  display: inline-grid;
  place-items: center;
  flex: none;
  width: 2em;
  height: 2em;
  border-radius: 50%;
  background: var(--stage);
  color: var(--card);
  font-size: 0.8rem;
  font-weight: 700;
}

.facts { display: grid; grid-template-columns: auto auto; gap: 0.3rem 1rem; margin: 0; font-size: 0.875rem }
.facts dt { margin: 0; color: var(--muted-foreground); font-size: inherit; font-weight: 400 }
.facts dd { margin: 0; font-weight: 600; font-variant-numeric: tabular-nums; text-align: right }

/* The toolbar takes two lines. */
@media (max-width: 72rem) {
  .stage { scroll-margin-top: 5.5rem }
}

@media (max-width: 56rem) {
  :root { --gutter: 0.6rem }
  .stage { grid-template-columns: minmax(0, 1fr); padding: 1rem 0.8rem }
}
