.rings { position: absolute; top: 50%; right: calc(var(--gutter) - 9rem); width: 42rem; max-width: none; height: 42rem; translate: 0 -50%; fill: none }
.ring { stroke: #d5efff }
.glow { stroke: #4f9dff; filter: blur(1.2px) }
.beam { fill: #ffc875; filter: drop-shadow(0 0 2.5px #ffb648) }

/* With less room they pass behind the words. */
@media (max-width: 70rem) {
  .rings { right: -20rem; opacity: 0.25 }
}
