article {
  display: grid;
  gap: 0.7rem;
  padding: clamp(1rem, 3vw, 2rem);
  border: 1px solid light-dark(#e9e2d2, var(--border));
  border-radius: 0.6rem;
  background: light-dark(#fdfaf2, var(--muted));
  font: 1.05rem/1.5 var(--font-heading);
  overflow-wrap: anywhere;
}
