/* The close-up is centred on the known angle. */
.searched, .known { position: absolute; inset-block: 0; left: 50% }
.searched { translate: -50% 0; background: color-mix(in oklab, var(--stage) 9%, transparent) }
.known { border-left: 1.5px dashed var(--stage) }
.known span { padding-left: 0.4rem; color: var(--stage); font-weight: 600; white-space: nowrap }
