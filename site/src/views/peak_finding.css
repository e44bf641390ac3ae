.threshold { position: absolute; inset-inline: 0; border-top: 1.5px dashed var(--destructive) }

.flag {
  position: absolute;
  translate: -50% -3px;
  min-width: 1.1rem;
  padding: 0 0.2rem;
  border: 1px solid var(--card);
  border-radius: 1rem;
  background: var(--stage);
  color: var(--card);
  font-size: 0.65rem;
  font-weight: 700;
  line-height: 1rem;
  text-align: center;
  white-space: nowrap;
}

/* The flags of two close peaks lean apart. */
.flag.crowded { translate: -90% -3px }
.flag.crowded + .flag:not(.crowded) { translate: -10% -3px }
